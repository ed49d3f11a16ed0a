// Finds the variable that a chain such as `all[i].best()!.score` begins with.
import ./clauses
import ./functions
import ./outline { Outline }

// Its first and last tokens, given a word that follows a dot. Brackets stand for the variable
// that's in them, as in `(*p).age`.
pub fn variable_before(parsed: Outline, field: Int) -> (Int, Int)? {
  if parsed.code[field].kind != :word or dot_before(parsed, field) is none { return none }
  var first = field, second = field
  while step_before(parsed, first) is some(earlier) { (first, second) = (earlier, first) }

  // A keyword such as `this` is no variable, but what follows it may be.
  if parsed.code[first].kind == :word and not parsed.code[first].is_name { first = second }
  if first == field { return none }
  if parsed.code[first].is_name { return (first, first) }
  if parsed.text(first) != "(" { return none }

  // The first brackets may be only a cast, as in `(int)(*p).age`.
  (first, parsed.ends[if parsed.text(second) == "(" { second } else { first }])
}

// JavaScript's private fields have a # after the dot.
fn dot_before(parsed: Outline, at: Int) -> Int? {
  dot = if parsed.text(at - 1) == "#" { at - 2 } else { at - 1 }
  if parsed.code.get(dot)?.kind == :dot { dot } else { none }
}

// A step is a word, a literal, or a group in brackets. This goes from one's first token to that of
// the one before it.
fn step_before(parsed: Outline, step: Int) -> Int? {
  if dot_before(parsed, step) is some(dot) {
    return step_ending_at(parsed, cascade_start(parsed, dot) - 1)
  }

  is_group = parsed.code[step].kind is :open(_) or parsed.text(step) == "<"
  if not is_group or parsed.begins_line(step) { return none }

  // Brackets begin a chain of their own after a block or a keyword.
  earlier = try step_ending_at(parsed, step - 1)
  goes_on = parsed.code[earlier].is_name
    or parsed.text(earlier) is "(" | "[" | "<"
    or dot_before(parsed, earlier) is not none
  if goes_on { earlier } else { none }
}

fn step_ending_at(parsed: Outline, end: Int) -> Int? {
  code = parsed.code
  var last = end

  // A check for null touches its value, as in `pupil!.score`.
  while last > 0
      and code[last].text is "!" | "?" | "?."
      and code[last - 1].end == code[last].start {
    last -= 1
  }

  match (try code.get(last)).kind {
    :word | :number | :string => last
    :close(_) => parsed.group_start(last)
    else => type_arguments_start(parsed, last)
  }
}

// The `<` of a list such as `<String, int[]>`, if one ends here.
fn type_arguments_start(parsed: Outline, last: Int) -> Int? {
  if parsed.text(last) != ">" { return none }
  for at in reverse parsed.statement_at(last).first..last {
    if functions.after_type_arguments(parsed, at) == last + 1 { return at }
  }

  none
}

// In Dart's `pupil..age = n..score`, each `..` reaches into what's before the first.
fn cascade_start(parsed: Outline, dot: Int) -> Int {
  if parsed.text(dot) != ".." { return dot }
  from = max(parsed.statement_at(dot).first, parsed.openers[dot].map(open => open + 1) else 0)
  var first = dot
  for item in reverse clauses.items(parsed.ends, from, dot) {
    if parsed.text(item) == "," { break }
    if parsed.text(item) == ".." { first = item }
  }

  first
}
