// Where a declaration is known, and which declarations a name may mean.
import ./clauses
import ./keywords
import ./outline { Outline, Statement }
import ./writes

// Where a variable was declared. The numbers are those of statements. Fields and globals are known
// everywhere, since without types there's no telling whose field `x.total` is.
pub type Scope = everywhere | header(Int) | body(Int)

// The numbers are positions of tokens.
pub data Declaration {
  scope: Scope,
  // It's known from `first` through `last`. That may be only a part of its scope's statement, such
  // as an `if` without its `else`, or one of two callbacks.
  first: Int = 0,
  last: Int = Int.max_value(),
  // From here on, it surely hides any outer variable of its name.
  hides_from: Int = 0,
}

pub type Declarations { by_scope: Map<(Text, Scope), List<Declaration>> = Map() }

pub fn Declarations.new() -> Declarations { Declarations {} }

pub fn Declarations.add(edit self, name: Str, declaration: Declaration) {
  @by_scope.get_or_insert((name, declaration.scope), []).push(declaration)
}

// The scopes of the variables that a name may mean. Above a declaration, or in its value, there may
// be several, since JavaScript means the new variable there and most languages mean the outer one.
pub fn Declarations.look_up(self, parsed: Outline, name: Str, at: Int) -> List<Scope> {
  if writes.is_member(parsed, at) { return [:everywhere] }
  var found = List<Scope>()
  var next: Int? = parsed.owners[at]
  while next is some(index) {
    for scope in [Scope.body(index), :header(index)] {
      all = @by_scope.get((name, scope)) else continue
      known = all.first_where(it => it.first <= at <= it.last) else continue
      found.push(scope)
      if at >= known.hides_from { return found }
    }

    next = parsed.statements[index].parent
  }

  found.push(:everywhere)
  found
}

// The declaration of the name or the pattern that's at this position.
pub fn declaration_at(parsed: Outline, at: Int) -> Declaration {
  // A CSS variable is inherited, so any rule may use it.
  if parsed.text(at).starts_with("--") { return Declaration { scope: :everywhere } }
  statement = parsed.statement_at(at)
  if writes.is_declared_by_out(parsed, at) { return beside(parsed, statement, at) }
  is_parameter = writes.is_before_arrow(parsed, at) or parsed.openers_around(at).any(open => {
    open > statement.first
      and parsed.text(open) == "("
      and not keywords.binders.has(parsed.keyword(open - 1))
  })

  if is_parameter or statement.role == :control { return in_header(parsed, at) }
  beside(
    parsed,
    statement,
    if statement.role is :simple | :value { statement.last + 1 } else { at },
  )
}

// What a loop's header sets belongs to that loop, so that another loop's counter is left out.
pub fn php_declaration_at(parsed: Outline, at: Int) -> Declaration {
  statement = parsed.statement_at(at)
  if parsed.text(statement.first) is "for" | "while" { return in_header(parsed, at) }
  beside(parsed, statement, 0)
}

// A variable of the block that this statement is in.
fn beside(parsed: Outline, statement: Statement, hides_from: Int) -> Declaration {
  index = statement.parent else return Declaration { scope: :everywhere }
  parent = parsed.statements[index]
  if parent.role == :container { return Declaration { scope: :everywhere } }
  (first, last) = match parsed.openers[statement.first] {
    some(brace) if brace >= parent.first => (brace, parsed.ends[brace])
    else => (parent.first, parent.last)
  }

  Declaration { scope: :body(index), first, last, hides_from }
}

// A parameter, or a variable that a header makes for its own block.
fn in_header(parsed: Outline, at: Int) -> Declaration {
  statement = parsed.statement_at(at)
  scope = Scope.header(parsed.owners[at])
  if parsed.text(statement.first) == "catch" { return Declaration { scope, last: statement.last } }
  first = parameters_start(parsed, at) else return Declaration { scope }
  if not parsed.is_in_brackets(first) { return Declaration { scope, first } }
  Declaration { scope, first, last: argument_end(parsed, first) }
}

// Where the parameters begin that this name is one of.
fn parameters_start(parsed: Outline, at: Int) -> Int? {
  if writes.is_before_arrow(parsed, at) { return at }
  parsed.openers_around(at).first_where(open => {
    is_before_body = writes.is_before_arrow(parsed, parsed.ends[open])
      or parsed.text(parsed.ends[open] + 1) == `{`
      or keywords.functions.has(parsed.keyword(open - 1))
    open > parsed.statement_at(at).first and parsed.text(open) == "(" and is_before_body
  })
}

// The comma or the closer after the argument that begins here.
fn argument_end(parsed: Outline, first: Int) -> Int {
  close = parsed.ends[parsed.openers[first] else panic("an argument is in brackets")]
  clauses.items(parsed.ends, first, close).first_where(item => parsed.text(item) == ",") else close
}
