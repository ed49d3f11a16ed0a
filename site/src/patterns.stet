// JavaScript's /patterns/. A slash begins one where a value has to come next. Elsewhere it divides,
// or is in a tag. Both readers are given the place of a slash.
import ./dots
import ./prose { Extent, letters }
import ./tokens { Place, Token }

// In code, the tokens before the slash decide.
pub fn read(here: Place) -> Extent? {
  is_comment = here.rest is [_, '/' | '*', ..]
  if not is_comment and needs_value(here) { extent_of(here.rest) } else { none }
}

// A string's hole isn't cut into tokens, so there only the characters before the slash can decide.
// That finds fewer patterns, such as none after a keyword or a `+`.
pub fn read_in_hole(before: [u8], code: [u8]) -> Extent? {
  if ends_in_operator(before) { extent_of(code) } else { none }
}

fn needs_value(here: Place) -> Bool {
  (code, before) = (here.rest, here.before)

  // TypeScript's ! follows a value on its line, and leaves it one. Any other ! comes before a
  // value.
  place =
    before.find_last_where(token => token.text != "!" and token.kind != :comment) else return true
  last = before[place]
  mark = before[place + 1..].first_where(token => token.text == "!")
  may_be_value = last.kind is :word | :number | :string or last.text is ")" | "]"
  if mark is some(first) and (first.line > last.last_line or not may_be_value) { return true }

  match last.kind {
    :open(_) | :arrow => true
    :symbol => last.text is not "<" | ">" | "++" | "--"
    :word if dots.names_field(before, place) => false
    // These may be variables too, so only the spacing tells.
    :word if last.text is "of" | "await" | "yield" =>
      last.end + 1 == (mark?.start else here.at) and code is not [_, ' ' | '=', ..]
    :word => tokens.leads_value(last)
    else => begins_statement(code, before[..place + 1], here.line)
  }
}

// Whether this slash follows a header such as `if (a)`, or begins the line after a block.
fn begins_statement(code: [u8], before: [Token], line: Int) -> Bool {
  last = before.last() else return false

  // In JSX, a line may begin with the end of a tag, or with a slash between two values.
  if last.text == "}" { return last.line < line and code is not [_, '>' | ' ', ..] }

  var depth = 0
  for at, token in reverse before {
    if token.text == ")" { depth += 1 }
    if token.text == "(" { depth -= 1 }
    if depth <= 0 {
      return token.text == "("
        and before.get(at - 1)?.text is some("if" | "for" | "while")
        and not dots.names_field(before, at - 1)
    }
  }

  false
}

// `<` and `>` are left out, since `</` and `/>` are in tags.
fn ends_in_operator(code: [u8]) -> Bool {
  written = code.trim_end()

  // TypeScript's ! touches a value, and leaves it one.
  last = written.find_last_where(byte => byte != '!') else return false
  written[..last + 1].ends_with("=>") or written[last] <= ' ' or "([\{,=:?&|;".has(written[last])
}

// A pattern takes in its flags. It's none if the line has no closing slash.
fn extent_of(code: [u8]) -> Extent? {
  var at = 1, is_in_class = false
  while at < code.size and code[at] != '\n' {
    match code[at] {
      '\\' => at += 1
      '[' => is_in_class = true
      ']' => is_in_class = false
      '/' if not is_in_class => return Extent { size: code.skip(at + 1, letters) }
      else => {}
    }

    at += 1
  }

  none
}
