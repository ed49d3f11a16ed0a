// Finds the targets of the assignments that set several things at once. Those have a pattern on
// the left, as in `[a, b] = pair`, or a bare list, as in `a, b = b, a`.
import ./chains
import ./clauses
import ./keywords
import ./outline { Outline }

// The left of one such assignment, from its first token to its `=` or `:=`.
pub data LeftSide { first: Int, assigner: Int, is_declaration: Bool }

// The left side that each target is in, by the position of the target's name.
pub fn find(outline: Outline) -> Map<Int, LeftSide> {
  var found = Map<Int, LeftSide>()
  for assigner, token in outline.code {
    if token.text is not "=" | ":=" or assigner == outline.statement_at(assigner).first { continue }
    first = pattern_start(outline, assigner) else list_start(outline, assigner) else continue
    if token.text == "=" and is_among_data(outline, first) { continue }
    is_declaration = token.text == ":=" or follows_binder(outline, first)
    for name in names_in(outline, first, assigner - 1) {
      found[name] = LeftSide { first, assigner, is_declaration }
    }
  }

  found
}

fn pattern_start(outline: Outline, assigner: Int) -> Int? {
  first = operand_start(outline, assigner - 1)
  if not is_pattern(outline, first, assigner - 1) { return none }

  // Anywhere else the brackets are a type, as in `let row: [i32; N] = …`.
  before = outline.text(first - 1)
  can_begin = first == outline.statement_at(assigner).first
    or outline.begins_line(first)
    or before is "(" | "," | ";" | "=" | "=>"
    or (follows_binder(outline, first) and before != "mut")
  if can_begin { first } else { none }
}

// After most names, brackets are an index or a call, as in `grid[i, j]` and `grid(i, j)`.
fn is_pattern(outline: Outline, first: Int, last: Int) -> Bool {
  open = outline.group_start(last)
  is_named_pattern =
    (outline.text(open - 1), outline.text(open)) is ("list" | "tie", "(") | (_, `{`)
  open < last and (open == first or is_named_pattern)
}

fn list_start(outline: Outline, assigner: Int) -> Int? {
  // Only targets come before `:=`. But in `f(a, size = 2)` the comma parts arguments.
  is_sure = outline.text(assigner) == ":="
  if outline.is_in_brackets(assigner) and not is_sure { return none }
  statement = outline.statement_at(assigner)
  var first = assigner + 1, count = 0
  while count == 0 or (first - 1 > statement.first and outline.text(first - 1) == ",") {
    first = operand_start(outline, first - 2)
    while first > statement.first and outline.text(first - 1) == "*" { first -= 1 }
    count += 1
  }

  // Anywhere else the first one ends a value, as in `x = a, b = 2`.
  can_begin = is_sure
    or first == statement.first
    or outline.text(first - 1) is "if" | "for" | "switch" | "case" | ";"
    or (outline.text(first) == "*" and outline.begins_line(first))
  if count > 1 and can_begin { first } else { none }
}

// The names that are written by the targets from `first` through `last`.
fn names_in(outline: Outline, first: Int, last: Int) -> List<Int> {
  var found = List<Int>()
  var lists: List<(Int, Int)> = [(first, last)]
  while lists.pop() is some((from, to)) {
    items = clauses.items(outline.ends, from, to)
    for entry in items.split_where(at => outline.text(at) == ",") {
      // A target comes after any key, type or `...`, and before any default value.
      size = entry.find_where(at => outline.text(at) == "=") else entry.size
      end = outline.ends[entry[..size].last() else continue]
      start = operand_start(outline, end)
      if is_pattern(outline, start, end) {
        lists.push((outline.group_start(end) + 1, end - 1))
        continue
      }

      has_prefix =
        keywords.selves.has(outline.text(start)) or is_pointer_in_brackets(outline, start + 2)
      name = if has_prefix { start + 2 } else { start }
      if name <= end and outline.code[name].is_name and not is_type(outline, name) {
        found.push(name)
      }
    }
  }

  found
}

// As `heap` is in `(*heap)[i]`, but not in `f(*heap)[i]`.
pub fn is_pointer_in_brackets(outline: Outline, name: Int) -> Bool {
  (outline.text(name - 2), outline.text(name - 1), outline.text(name + 1)) is ("(", "*", ")")
    and operand_start(outline, name + 1) == name - 2
}

// As `Int` is in Kotlin's `val (a: Int, b: Int) = pair`.
fn is_type(outline: Outline, name: Int) -> Bool {
  outline.text(name - 1) == ":"
    and outline.openers[name] is some(open)
    and outline.text(open) == "("
    and outline.text(name)[0] is 'A'..='Z'
}

// Where the operand that ends at `last` begins.
fn operand_start(outline: Outline, last: Int) -> Int {
  chains.start(outline, outline.group_start(last), :target)
}

fn follows_binder(outline: Outline, first: Int) -> Bool {
  word = outline.keyword(if outline.text(first - 1) is "&" | "&&" { first - 2 } else { first - 1 })
  keywords.binders.has(word) or word == "auto"
}

// Some data looks like an assignment, as in `{ [RED] = 1 }` and `new { name, Age = 9 }`.
fn is_among_data(outline: Outline, at: Int) -> Bool {
  open = outline.openers[at] else return false
  if outline.text(open) != `{` { return false }
  holder = outline.statement_at(open)
  if outline.is_in_brackets(at) or holder.role == :container { return true }

  var first = open
  while first > holder.first
      and (outline.code[first - 1].is_name
        or outline.text(first - 1) is ")" | "<" | ">" | "," | ".") {
    first = outline.group_start(first - 1)
  }

  outline.keyword(first - 1) == "new"
}
