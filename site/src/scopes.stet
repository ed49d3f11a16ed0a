// Where a declaration is known, and which declarations a name may mean.
import ./keywords
import ./outline { Outline, Statement }
import ./writes

// Where a variable was declared, by the position at which that header or body begins. Fields and
// globals are known everywhere, since without types there's no telling whose field `x.total` is.
pub type Scope = everywhere | header(Int) | body(Int)

pub data Declaration {
  scope: Scope,
  // The statement that the header or the body belongs to.
  owner: Int? = none,
  // It's known from the token `first` through `last`. That may be only a part of its owner, such as
  // an `if` without its `else`, or one of two callbacks.
  first: Int = 0,
  last: Int = Int.max_value(),
  // From here on, it surely hides any outer variable of its name.
  hides_from: Int = 0,
}

pub type Declarations { by_owner: Map<(Text, Int?), List<Declaration>> = Map() }

pub fn Declarations.new() -> Declarations { Declarations {} }

pub fn Declarations.add(edit self, name: Str, declaration: Declaration) {
  @by_owner.get_or_insert((name, declaration.owner), []).push(declaration)
}

// The scopes of the variables that a name may mean. Above a declaration, or in its value, there may
// be several, since JavaScript means the new variable there and most languages mean the outer one.
pub fn Declarations.look_up(self, parsed: Outline, name: Str, at: Int) -> List<Scope> {
  if writes.is_member(parsed, at) { return [:everywhere] }
  var found = List<Scope>()
  var next: Int? = parsed.owners[at]
  while next is some(index) {
    next = parsed.statements[index].parent
    all = @by_owner.get((name, some(index))) else continue
    for in_body in [true, false] {
      known = all.first_where(it => (it.scope is :body(_)) == in_body and it.first <= at <= it.last)
        else continue
      found.push(known.scope)
      if at >= known.hides_from { return found }
    }
  }

  found.push(:everywhere)
  found
}

// The declaration of the name or the pattern that's at this position.
pub fn declaration_at(parsed: Outline, at: Int) -> Declaration {
  // A CSS variable is inherited, so any rule may use it.
  if parsed.text(at).starts_with("--") or is_header_field(parsed, at) {
    return Declaration { scope: :everywhere }
  }

  statement = parsed.statement_at(at)
  if writes.is_declared_by_out(parsed, at) { return beside(parsed, statement, at) }
  is_parameter = writes.is_before_arrow(parsed, at) or parsed.openers_around(at).any(open => {
    open > statement.first
      and parsed.text(open) == "("
      and not keywords.binders.has(parsed.keyword(open - 1))
  })

  if is_parameter or statement.role == :control { return in_header(parsed, at) }
  if statement.role is not :simple | :value { return beside(parsed, statement, at) }
  value_end = if parsed.text(at + 1) == "=" {
    next_comma(parsed, at, statement.last)
  } else {
    statement.last
  }

  beside(parsed, statement, value_end + 1)
}

// The declaration of a variable that lasts until its function ends.
pub fn lasting_declaration_at(parsed: Outline, at: Int) -> Declaration {
  var statement = parsed.statement_at(at)

  // What a loop's header sets belongs to that loop, so that another loop's counter is left out.
  if parsed.text(statement.lead) is "for" | "while" { return in_header(parsed, at) }
  while statement.parent is some(index) and parsed.statements[index].role is :control | :value {
    statement = parsed.statements[index]
  }

  beside(parsed, statement, 0)
}

// As `age` is in Kotlin's `class Pupil(val age: Int)`.
fn is_header_field(parsed: Outline, at: Int) -> Bool {
  parsed.text(at - 1) is "val" | "var"
    and parsed.openers[at] is some(open)
    and parsed.text(open - 2) == "class"
}

// A variable of the block that this statement is in.
fn beside(parsed: Outline, statement: Statement, hides_from: Int) -> Declaration {
  index = statement.parent else return Declaration { scope: :everywhere }
  parent = parsed.statements[index]
  if parent.role == :container { return Declaration { scope: :everywhere } }
  (first, last) = match parsed.openers[statement.first] {
    some(brace) if brace >= parent.first => (brace, parsed.ends[brace])
    else => (parent.first, parent.last)
  }

  Declaration { scope: :body(first), owner: index, first, last, hides_from }
}

// A parameter, or a variable that a header makes for its own block.
fn in_header(parsed: Outline, at: Int) -> Declaration {
  statement = parsed.statement_at(at)
  first = parameters_start(parsed, at) else statement.first
  last = if parsed.is_in_brackets(first) and parsed.openers[first] is some(call) {
    next_comma(parsed, first, parsed.ends[call])
  } else if parsed.text(statement.first) == "catch" {
    statement.last
  } else {
    statement.chain_last
  }

  Declaration { scope: :header(first), owner: parsed.owners[at], first, last }
}

// Where the parameters begin that this name is one of.
fn parameters_start(parsed: Outline, at: Int) -> Int? {
  if writes.is_before_arrow(parsed, at) { return at }
  parsed.openers_around(at).first_where(open => {
    is_before_body = writes.is_before_arrow(parsed, parsed.ends[open])
      or parsed.text(parsed.ends[open] + 1) == `{`
      or keywords.functions.has(parsed.keyword(open - 1))
    open > parsed.statement_at(at).first and parsed.text(open) == "(" and is_before_body
  })
}

// The next comma that isn't in further brackets, or else `last`.
fn next_comma(parsed: Outline, first: Int, last: Int) -> Int {
  var at = first
  while at < last and parsed.text(at) != "," { at = parsed.ends[at] + 1 }
  min(at, last)
}
