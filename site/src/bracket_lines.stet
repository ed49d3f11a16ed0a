// Finds the lines that have only brackets, which don't count toward the limit.

// Their numbers.
pub fn find(lines: [Text]) -> Set<Int> {
  claim every line: Int {
    result.has(line) == (1 <= line <= lines.size and is_bracket_line(lines[line - 1]))
  }

  var found = Set<Int>()
  for index, line in lines {
    if has_only_brackets(line) { found.add(index + 1) }
  }

  found
}

// It has at least one bracket, and nothing else but commas, semicolons and space.
pub spec fn is_bracket_line(line: Str) -> Bool {
  (any c in utf8_chars(line) { is_bracket(c) })
    and every c in utf8_chars(line) { is_bracket(c) or c is ',' | ';' or is_blank_char(c) }
}

spec fn is_bracket(c: Int) -> Bool { c is '{' | '}' | '(' | ')' | '[' | ']' }

fn has_only_brackets(line: Str) -> Bool {
  claim result == is_bracket_line(line)

  var has_bracket = false
  for c in line.chars {
    match c {
      '{' | '}' | '(' | ')' | '[' | ']' => has_bracket = true
      ',' | ';' | ' ' => {}
      else => if not "{c}".is_blank() { return false }
    }
  }

  has_bracket
}
