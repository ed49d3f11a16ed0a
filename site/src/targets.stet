// Finds the targets of the assignments that set several things at once. Those have a pattern on
// the left, as in `[a, b] = pair`, or a bare list, as in `a, b = b, a`.
import ./clauses
import ./keywords
import ./outline { Outline }
import ./tokens

// The left of one such assignment, from its first token to its `=` or `:=`.
pub data LeftSide { first: Int, assigner: Int, is_declaration: Bool }

// The left side that each target is in, by the position of the target's name.
pub fn find(parsed: Outline) -> Map<Int, LeftSide> {
  var found = Map<Int, LeftSide>()
  for assigner, token in parsed.code {
    if token.text is not "=" | ":=" or assigner == parsed.statement_at(assigner).first { continue }
    first = pattern_start(parsed, assigner) else list_start(parsed, assigner) else continue
    if token.text == "=" and is_among_data(parsed, first) { continue }
    is_declaration = token.text == ":=" or follows_binder(parsed, first)
    for name in names_in(parsed, first, assigner - 1) {
      found[name] = LeftSide { first, assigner, is_declaration }
    }
  }

  found
}

fn pattern_start(parsed: Outline, assigner: Int) -> Int? {
  first = operand_start(parsed, assigner - 1)
  if not is_pattern(parsed, first, assigner - 1) { return none }

  // Anywhere else the brackets are a type, as in `let row: [i32; N] = …`.
  before = parsed.text(first - 1)
  can_begin = first == parsed.statement_at(assigner).first
    or parsed.begins_line(first)
    or before is "(" | "," | ";" | "=" | "=>"
    or (follows_binder(parsed, first) and before != "mut")
  if can_begin { first } else { none }
}

// After most names, brackets are an index or a call, as in `grid[i, j]` and `grid(i, j)`.
fn is_pattern(parsed: Outline, first: Int, last: Int) -> Bool {
  open = parsed.group_start(last)
  is_named_pattern = (parsed.text(open - 1), parsed.text(open)) is ("list" | "tie", "(") | (_, `{`)
  open < last and (open == first or is_named_pattern)
}

fn list_start(parsed: Outline, assigner: Int) -> Int? {
  // Only targets come before `:=`. But in `f(a, size = 2)` the comma parts arguments.
  is_sure = parsed.text(assigner) == ":="
  if parsed.is_in_brackets(assigner) and not is_sure { return none }
  statement = parsed.statement_at(assigner)
  var first = assigner + 1, count = 0
  while count == 0 or (first - 1 > statement.first and parsed.text(first - 1) == ",") {
    first = operand_start(parsed, first - 2)
    while first > statement.first and parsed.text(first - 1) == "*" { first -= 1 }
    count += 1
  }

  // Anywhere else the first one ends a value, as in `x = a, b = 2`.
  can_begin = is_sure
    or first == statement.first
    or parsed.text(first - 1) is "if" | "for" | "switch" | "case" | ";"
    or (parsed.text(first) == "*" and parsed.begins_line(first))
  if count > 1 and can_begin { first } else { none }
}

// The names that are written by the targets from `first` through `last`.
fn names_in(parsed: Outline, first: Int, last: Int) -> List<Int> {
  var found = List<Int>()
  var lists: List<(Int, Int)> = [(first, last)]
  while lists.pop() is some((from, to)) {
    items = clauses.items(parsed.ends, from, to)
    for entry in items.split_where(at => parsed.text(at) == ",") {
      // A target comes after any key, type or `...`, and before any default value.
      size = entry.find_where(at => parsed.text(at) == "=") else entry.size
      end = parsed.ends[entry[..size].last() else continue]
      start = operand_start(parsed, end)
      if is_pattern(parsed, start, end) {
        lists.push((parsed.group_start(end) + 1, end - 1))
        continue
      }

      has_prefix =
        keywords.selves.has(parsed.text(start)) or is_pointer_in_brackets(parsed, start + 2)
      name = if has_prefix { start + 2 } else { start }
      if name <= end and parsed.code[name].is_name and not is_type(parsed, name) {
        found.push(name)
      }
    }
  }

  found
}

// As `heap` is in `(*heap)[i]`, but not in `f(*heap)[i]`.
pub fn is_pointer_in_brackets(parsed: Outline, name: Int) -> Bool {
  (parsed.text(name - 2), parsed.text(name - 1), parsed.text(name + 1)) is ("(", "*", ")")
    and operand_start(parsed, name + 1) == name - 2
}

// As `Int` is in Kotlin's `val (a: Int, b: Int) = pair`.
fn is_type(parsed: Outline, name: Int) -> Bool {
  parsed.text(name - 1) == ":"
    and parsed.openers[name] is some(open)
    and parsed.text(open) == "("
    and parsed.text(name)[0] is 'A'..='Z'
}

// Where the operand that ends at `last` begins. A bracket that begins a line begins an operand.
fn operand_start(parsed: Outline, last: Int) -> Int {
  var first = parsed.group_start(last)
  statement = parsed.statement_at(first)
  while first > statement.first {
    (left, right) = (parsed.code[first - 1], parsed.code[first])
    is_record = left.is_name and right.kind == :open(:curly)
    if not (is_record or tokens.are_chained(left, right)) { break }
    if right.kind is :open(_) and parsed.begins_line(first) { break }
    first = parsed.group_start(first - 1)
  }

  first
}

fn follows_binder(parsed: Outline, first: Int) -> Bool {
  word = parsed.keyword(if parsed.text(first - 1) is "&" | "&&" { first - 2 } else { first - 1 })
  keywords.binders.has(word) or word == "auto"
}

// Some data looks like an assignment, as in `{ [RED] = 1 }` and `new { name, Age = 9 }`.
fn is_among_data(parsed: Outline, at: Int) -> Bool {
  open = parsed.openers[at] else return false
  if parsed.text(open) != `{` { return false }
  holder = parsed.statement_at(open)
  if parsed.is_in_brackets(at) or holder.role == :container { return true }

  var first = open
  while first > holder.first
      and (parsed.code[first - 1].is_name
        or parsed.text(first - 1) is ")" | "<" | ">" | "," | ".") {
    first = parsed.group_start(first - 1)
  }

  parsed.keyword(first - 1) == "new"
}
