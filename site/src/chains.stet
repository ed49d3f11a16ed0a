// Finds the variable that a chain such as `all[i].best()!.score` begins with.
import ./clauses
import ./dots
import ./functions
import ./outline { Outline }

// Its first and last tokens, given a word that follows a dot. Brackets stand for the variable
// that's in them, as in `(*p).age`.
pub fn variable_before(outline: Outline, field: Int) -> (Int, Int)? {
  if outline.code[field].kind != :word or dots.dot_before(outline.code, field) is none { return none }
  var first = field, second = field
  while step_before(outline, first) is some(earlier) { (first, second) = (earlier, first) }

  // A keyword such as `this` is no variable, but what follows it may be.
  if outline.code[first].kind == :word and not outline.code[first].is_name { first = second }
  if first == field { return none }
  if outline.code[first].is_name { return (first, first) }
  if outline.text(first) != "(" { return none }

  // The first brackets may be only a cast, as in `(int)(*p).age`.
  (first, outline.ends[if outline.text(second) == "(" { second } else { first }])
}

// A step is a word, a literal, or a group in brackets. This goes from one's first token to that of
// the one before it.
fn step_before(outline: Outline, step: Int) -> Int? {
  if dots.dot_before(outline.code, step) is some(dot) {
    return step_ending_at(outline, cascade_start(outline, dot) - 1)
  }

  is_group = outline.code[step].kind is :open(_) or outline.text(step) == "<"
  if not is_group or outline.begins_line(step) { return none }

  // Brackets begin a chain of their own after a block or a keyword.
  earlier = try step_ending_at(outline, step - 1)
  goes_on = outline.code[earlier].is_name
    or outline.text(earlier) is "(" | "[" | "<"
    or dots.dot_before(outline.code, earlier) is not none
  if goes_on { earlier } else { none }
}

fn step_ending_at(outline: Outline, end: Int) -> Int? {
  code = outline.code
  var last = end

  // A check for null touches its value, as in `pupil!.score`.
  while last > 0
      and code[last].text is "!" | "?" | "?."
      and code[last - 1].end == code[last].start {
    last -= 1
  }

  match (try code.get(last)).kind {
    :word | :number | :string => last
    :close(_) => outline.group_start(last)
    else => type_arguments_start(outline, last)
  }
}

// The `<` of a list such as `<String, int[]>`, if one ends here.
fn type_arguments_start(outline: Outline, last: Int) -> Int? {
  if outline.text(last) != ">" { return none }
  for at in reverse outline.statement_at(last).first..last {
    if functions.after_type_arguments(outline, at) == last + 1 { return at }
  }

  none
}

// In Dart's `pupil..age = n..score`, each `..` reaches into what's before the first.
fn cascade_start(outline: Outline, dot: Int) -> Int {
  if outline.text(dot) != ".." { return dot }
  from = max(outline.statement_at(dot).first, outline.openers[dot].map(open => open + 1) else 0)
  var first = dot
  for item in reverse clauses.items(outline.ends, from, dot) {
    if outline.text(item) == "," { break }
    if outline.text(item) == ".." { first = item }
  }

  first
}
