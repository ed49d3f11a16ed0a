// Where a declaration is known, and which declarations a name may mean.
import ./dots
import ./keywords
import ./outline { Outline, Statement }
import ./writes

// Where a variable was declared, by the position at which that header or body begins. Fields and
// globals are known everywhere, since without types there's no telling whose field `x.total` is.
pub type Scope = everywhere | header(Int) | body(Int)

pub data Declaration {
  scope: Scope,
  // The statement that the header or the body belongs to.
  owner: Int? = none,
  // It's known from the token `first` through `last`. That may be only a part of its owner, such as
  // an `if` without its `else`, or one of two callbacks.
  first: Int = 0,
  last: Int = Int.max_value(),
  // From here on, it surely hides any outer variable of its name.
  hides_from: Int = 0,
}

pub type Declarations { by_owner: Map<(Text, Int?), List<Declaration>> = Map() }

pub fn Declarations.new() -> Declarations { Declarations {} }

pub fn Declarations.add(edit self, name: Str, declaration: Declaration) {
  @by_owner.get_or_insert((name, declaration.owner), []).push(declaration)
}

// The scopes of the variables that a name may mean. Above a declaration, or in its value, there may
// be several, since JavaScript means the new variable there and most languages mean the outer one.
pub fn Declarations.look_up(self, outline: Outline, name: Str, at: Int) -> List<Scope> {
  if dots.is_member(outline.code, at) { return [:everywhere] }
  var found = List<Scope>()
  var next: Int? = outline.owners[at]
  while next is some(index) {
    next = outline.statements[index].parent
    all = @by_owner.get((name, some(index))) else continue
    for in_body in [true, false] {
      known = all.first_where(it => (it.scope is :body(_)) == in_body and it.first <= at <= it.last)
        else continue
      found.push(known.scope)
      if at >= known.hides_from { return found }
    }
  }

  found.push(:everywhere)
  found
}

// The declaration of the name or the pattern that's at this position.
pub fn declaration_at(outline: Outline, at: Int) -> Declaration {
  // A CSS variable is inherited, so any rule may use it.
  if outline.text(at).starts_with("--") or is_header_field(outline, at) {
    return Declaration { scope: :everywhere }
  }

  statement = outline.statement_at(at)
  if writes.is_declared_by_out(outline, at) { return beside(outline, statement, at) }
  is_parameter = writes.is_before_arrow(outline, at) or outline.openers_around(at).any(open => {
    open > statement.first
      and outline.text(open) == "("
      and not keywords.binders.has(outline.keyword(open - 1))
  })

  if is_parameter or statement.role == :control { return in_header(outline, at) }
  if statement.role is not :simple | :value { return beside(outline, statement, at) }
  value_end = if outline.text(at + 1) == "=" {
    next_comma(outline, at, statement.last)
  } else {
    statement.last
  }

  beside(outline, statement, value_end + 1)
}

// The declaration of a variable that lasts until its function ends.
pub fn lasting_declaration_at(outline: Outline, at: Int) -> Declaration {
  var statement = outline.statement_at(at)

  // What a loop's header sets belongs to that loop, so that another loop's counter is left out.
  if outline.text(statement.lead) is "for" | "while" { return in_header(outline, at) }
  while statement.parent is some(index) and outline.statements[index].role is :control | :value {
    statement = outline.statements[index]
  }

  beside(outline, statement, 0)
}

// As `age` is in Kotlin's `class Pupil(val age: Int)`.
fn is_header_field(outline: Outline, at: Int) -> Bool {
  outline.text(at - 1) is "val" | "var"
    and outline.openers[at] is some(open)
    and outline.text(open - 2) == "class"
}

// A variable of the block that this statement is in.
fn beside(outline: Outline, statement: Statement, hides_from: Int) -> Declaration {
  index = statement.parent else return Declaration { scope: :everywhere }
  parent = outline.statements[index]
  if parent.role == :container { return Declaration { scope: :everywhere } }
  (first, last) = match outline.openers[statement.first] {
    some(brace) if brace >= parent.first => (brace, outline.ends[brace])
    else => (parent.first, parent.last)
  }

  Declaration { scope: :body(first), owner: index, first, last, hides_from }
}

// A parameter, or a variable that a header makes for its own block.
fn in_header(outline: Outline, at: Int) -> Declaration {
  statement = outline.statement_at(at)
  first = parameters_start(outline, at) else statement.first
  last = if outline.is_in_brackets(first) and outline.openers[first] is some(call) {
    next_comma(outline, first, outline.ends[call])
  } else if outline.text(statement.first) == "catch" {
    statement.last
  } else {
    statement.chain_last
  }

  Declaration { scope: :header(first), owner: outline.owners[at], first, last }
}

// Where the parameters begin that this name is one of.
fn parameters_start(outline: Outline, at: Int) -> Int? {
  if writes.is_before_arrow(outline, at) { return at }
  outline.openers_around(at).first_where(open => {
    is_before_body = writes.is_before_arrow(outline, outline.ends[open])
      or outline.text(outline.ends[open] + 1) == `{`
      or keywords.functions.has(outline.keyword(open - 1))
    open > outline.statement_at(at).first and outline.text(open) == "(" and is_before_body
  })
}

// The next comma that isn't in further brackets, or else `last`.
fn next_comma(outline: Outline, first: Int, last: Int) -> Int {
  var at = first
  while at < last and outline.text(at) != "," { at = outline.ends[at] + 1 }
  min(at, last)
}
