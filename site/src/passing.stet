// A statement that's only a call of one of the program's functions may change what it's given.
import ./calls { Call }
import ./clauses
import ./functions
import ./glossary { Glossary }
import ./keywords
import ./names { Mention }
import ./outline { Outline }
import ./tokens
import ./writes

// Turns those mentions from reads into assignments.
pub fn mark_changes(parsed: Outline, edit mentions: [Mention], used: [Call], known: Glossary) {
  changed = Set.of(used.flat_map(call => changed_by(parsed, call.at)))
  passed_functions = Set.of(used.map(call => call.at))
  for edit mention in mentions {
    if mention.use != :reads or not changed.has(mention.at) { continue }

    // An undeclared name with a capital is a class, as in `Fees.show(total)`.
    is_class = parsed.text(mention.at)[0] is 'A'..='Z' and not known.is_variable(mention)
    if not passed_functions.has(mention.at)
        and not (is_class and is_before_dot(parsed, mention.at)) {
      mention.use = :assigns
    }
  }
}

fn is_before_dot(parsed: Outline, at: Int) -> Bool { writes.is_member(parsed, at + 2) }

// The positions of the names that are whole arguments, and of the one before the dot.
fn changed_by(parsed: Outline, name: Int) -> List<Int> {
  open = functions.after_type_arguments(parsed, name + 1)
  if parsed.text(open) != "(" or not ends_statement(parsed, open) { return [] }
  statement = parsed.statement_at(name)
  var first = name
  while first > statement.first and tokens.are_chained(parsed.code[first - 1], parsed.code[first]) {
    first = parsed.group_start(first - 1)
  }

  if not begins_statement(parsed, first) { return [] }
  var found = clauses.items(parsed.ends, open + 1, parsed.ends[open] - 1)
    .split_where(at => parsed.text(at) == ",")
    .list()
    .filter_map(argument => whole_variable(parsed, argument))
  owner = if keywords.selves.has(parsed.text(first)) { first + 2 } else { first }
  if owner < name and parsed.text(owner + 1) is not "(" | "::" { found.push(owner) }
  found
}

// As `marks` is in `marks`, `this.marks` and `list: marks`, given the argument's items.
fn whole_variable(parsed: Outline, argument: [Int]) -> Int? {
  value = if argument is [_, colon, ..] and parsed.text(colon) == ":" {
    argument[2..]
  } else {
    argument
  }

  name = match value {
    [only] => only
    [owner, _, field]
      if keywords.selves.has(parsed.text(owner)) and writes.is_member(parsed, field) => field
    else => return none
  }

  if parsed.code[name].is_name { name } else { none }
}

// A branch's arrow begins one too, as in `case 1 -> arrange(marks);`.
fn begins_statement(parsed: Outline, at: Int) -> Bool {
  statement = parsed.statement_at(at)
  var first = at
  while first > statement.first and parsed.text(first - 1) is "await" | "new" | "go" | "defer" {
    first -= 1
  }

  first == statement.first
    or (parsed.code[first - 1].kind == :arrow and not writes.is_before_arrow(parsed, first - 2))
}

// Whether the group that opens here is the last thing in its statement.
fn ends_statement(parsed: Outline, open: Int) -> Bool {
  not parsed.is_in_brackets(open)
    and parsed.code[parsed.ends[open] + 1..parsed.statement_at(open).last + 1].all(
      token => token.text is ";" | "?" | "." | "await"
    )
}
