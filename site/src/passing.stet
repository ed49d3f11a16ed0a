// A statement that's only a call of one of the program's functions may change what it's given.
import ./calls { Call }
import ./chains
import ./clauses
import ./dots
import ./glossary { Glossary }
import ./keywords
import ./names { Mention }
import ./outline { Outline }
import ./writes

// Turns those mentions from reads into assignments.
pub fn mark_changes(outline: Outline, edit mentions: [Mention], used: [Call], known: Glossary) {
  changed = Set.of(used.flat_map(call => changed_by(outline, call.at)))
  passed_functions = Set.of(used.map(call => call.at))
  for edit mention in mentions {
    if mention.use != :reads or not changed.has(mention.at) { continue }

    // An undeclared name with a capital is a class, as in `Fees.show(total)`.
    is_class = outline.text(mention.at)[0] is 'A'..='Z' and not known.is_variable(mention)
    if not passed_functions.has(mention.at)
        and not (is_class and is_before_dot(outline, mention.at)) {
      mention.use = :assigns
    }
  }
}

fn is_before_dot(outline: Outline, at: Int) -> Bool { dots.is_member(outline.code, at + 2) }

// The positions of the names that are whole arguments, and of the one before the dot.
fn changed_by(outline: Outline, name: Int) -> List<Int> {
  open = outline.after_type_arguments(name + 1)
  if outline.text(open) != "(" or not ends_statement(outline, open) { return [] }
  first = chains.start(outline, name, :call)
  if not begins_statement(outline, first) { return [] }
  var found = clauses.items(outline.ends, open + 1, outline.ends[open] - 1)
    .split_where(at => outline.text(at) == ",")
    .list()
    .filter_map(argument => whole_variable(outline, argument))
  owner = if keywords.selves.has(outline.text(first)) { first + 2 } else { first }
  if owner < name and outline.text(owner + 1) is not "(" | "::" { found.push(owner) }
  found
}

// As `marks` is in `marks`, `this.marks` and `list: marks`, given the argument's items.
fn whole_variable(outline: Outline, argument: [Int]) -> Int? {
  value = if argument is [_, colon, ..] and outline.text(colon) == ":" {
    argument[2..]
  } else {
    argument
  }

  name = match value {
    [only] => only
    [owner, _, field]
      if keywords.selves.has(outline.text(owner)) and dots.is_member(outline.code, field) => field
    else => return none
  }

  if outline.code[name].is_name { name } else { none }
}

// A branch's arrow begins one too, as in `case 1 -> arrange(marks);`.
fn begins_statement(outline: Outline, at: Int) -> Bool {
  statement = outline.statement_at(at)
  var first = at
  while first > statement.first and outline.text(first - 1) is "await" | "new" | "go" | "defer" {
    first -= 1
  }

  first == statement.first
    or (outline.code[first - 1].kind == :arrow and not writes.is_before_arrow(outline, first - 2))
}

// Whether the group that opens here is the last thing in its statement.
fn ends_statement(outline: Outline, open: Int) -> Bool {
  not outline.is_in_brackets(open)
    and outline.code[outline.ends[open] + 1..outline.statement_at(open).last + 1].all(
      token => token.text is ";" | "?" | "." | "await"
    )
}
