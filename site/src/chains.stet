// Finds the ends of a chain such as `all[i].best().score`. A chain is made of steps, each of which
// is a word, a literal, a dot or a group in brackets.
import ./clauses
import ./dots
import ./keywords
import ./outline { Outline }
import ./tokens { Token }

// What a chain's start is wanted for. These are all the ways in which that changes the answer.
pub type Purpose =
  // A tap widens to the chain. That goes by the look of it alone, across lines and statements.
  | widening
  // A call changes the variable that its chain begins with, if the call is a whole statement. So
  // the chain stays in its statement.
  | call
  // A target stays in its statement too, or the pattern of `if (a) [b, c] = d` would index `(a)`.
  // For the same reason, a bracket that begins a line begins a target. Braces after a name are a
  // part of one, as in `Point { x, y } = p`.
  | target
  // A field's variable has to be found whatever is between them, so this takes every kind of step
  // that `wide_step_before` has. It may leave its statement, since one seems to end at the `}` of a
  // lambda that ends a line.
  | field

// The first token of a chain, from that of one of its steps.
pub fn start(outline: Outline, step: Int, purpose: Purpose) -> Int {
  first_steps(outline, step, purpose).0
}

// The last token of the chain that a tap widens to, from the first of one of its steps.
pub fn end(outline: Outline, step: Int) -> Int {
  code = outline.code
  var last = outline.ends[step]
  while last + 1 < code.size and are_linked(code[last], code[last + 1]) {
    last = outline.ends[last + 1]
  }

  last
}

pub fn is_operand(token: Token) -> Bool {
  token.is_name or token.kind == :string or keywords.selves.has(token.text)
}

// The first and last tokens of the variable that a chain begins with, given a word that follows a
// dot. Brackets stand for the variable that's in them, as in `(*p).age`.
pub fn variable_before(outline: Outline, field: Int) -> (Int, Int)? {
  if outline.code[field].kind != :word or dots.dot_before(outline.code, field) is none {
    return none
  }

  (head, second) = first_steps(outline, field, :field)

  // A keyword such as `this` is no variable, but what follows it may be.
  is_keyword = outline.code[head].kind == :word and not outline.code[head].is_name
  first = if is_keyword { second } else { head }
  if first == field { return none }
  if outline.code[first].is_name { return (first, first) }
  if outline.text(first) != "(" { return none }

  // The first brackets may be only a cast, as in `(int)(*p).age`.
  (first, outline.ends[if outline.text(second) == "(" { second } else { first }])
}

// Walks back from a step, and returns the first tokens of the last two that it came to.
fn first_steps(outline: Outline, step: Int, purpose: Purpose) -> (Int, Int) {
  floor = if purpose is :call | :target { outline.statement_at(step).first } else { 0 }
  var first = step, second = step
  while first > floor and step_before(outline, first, purpose) is some(earlier) {
    (first, second) = (earlier, first)
  }

  (first, second)
}

// From one step's first token to that of the one before it.
fn step_before(outline: Outline, step: Int, purpose: Purpose) -> Int? {
  if purpose == :field { return wide_step_before(outline, step) }
  (left, right) = (outline.code[step - 1], outline.code[step])
  if purpose == :target and right.kind is :open(shape) {
    if outline.begins_line(step) { return none }
    if shape == :curly and left.is_name { return outline.group_start(step - 1) }
  }

  if are_linked(left, right) { outline.group_start(step - 1) } else { none }
}

// Whether two neighbors are plainly in one chain.
fn are_linked(left: Token, right: Token) -> Bool {
  if left.kind == :dot { return right.kind == :word }
  (is_operand(left) or left.text is ")" | "]") and (right.kind == :dot or right.text is "(" | "[")
}

// This passes a dot along with the step before it. It also passes a lambda's braces, type
// arguments, a check for null, a private name's # and Dart's `..`.
fn wide_step_before(outline: Outline, step: Int) -> Int? {
  if dots.dot_before(outline.code, step) is some(dot) {
    return step_ending_at(outline, cascade_start(outline, dot) - 1)
  }

  is_group = outline.code[step].kind is :open(_) or outline.text(step) == "<"
  if not is_group or outline.begins_line(step) { return none }

  // Brackets begin a chain of their own after a block or a keyword.
  earlier = try step_ending_at(outline, step - 1)
  goes_on = outline.code[earlier].is_name
    or outline.text(earlier) is "(" | "[" | "<"
    or dots.dot_before(outline.code, earlier) is not none
  if goes_on { earlier } else { none }
}

fn step_ending_at(outline: Outline, end: Int) -> Int? {
  code = outline.code
  var last = end

  // A check for null touches its value, as in `pupil!.score`.
  while last > 0
      and code[last].text is "!" | "?" | "?."
      and code[last - 1].end == code[last].start {
    last -= 1
  }

  match (try code.get(last)).kind {
    :word | :number | :string => last
    :close(_) => outline.group_start(last)
    else => type_arguments_start(outline, last)
  }
}

// The `<` of a list such as `<String, int[]>`, if one ends here.
fn type_arguments_start(outline: Outline, last: Int) -> Int? {
  if outline.text(last) != ">" { return none }
  for at in reverse outline.statement_at(last).first..last {
    if outline.after_type_arguments(at) == last + 1 { return at }
  }

  none
}

// In Dart's `pupil..age = n..score`, each `..` reaches into what's before the first.
fn cascade_start(outline: Outline, dot: Int) -> Int {
  if outline.text(dot) != ".." { return dot }
  from = max(outline.statement_at(dot).first, outline.openers[dot].map(open => open + 1) else 0)
  var first = dot
  for item in reverse clauses.items(outline.ends, from, dot) {
    if outline.text(item) == "," { break }
    if outline.text(item) == ".." { first = item }
  }

  first
}
