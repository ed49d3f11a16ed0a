// Finds each mention of a name, and which variable it means.
import ./clauses
import ./keywords
import ./outline { Outline, Statement }
import ./targets { LeftSide }
import ./tokens
import ./writes

pub type Use = reads | declares | assigns

// Where a variable was declared. The numbers are those of statements. Fields and globals are known
// everywhere, since without types there's no telling whose field `x.total` is.
pub type Scope = everywhere | header(Int) | body(Int)

// Which of a variable's fields a mention is about.
pub type Fields = all | one(Text) | no_fields

pub data Variable {
  name: Text,
  fields: Fields = :all,
  scope: Scope = :everywhere,
  // The first token of the function in which it's mentioned.
  function: Int? = none,
  // PHP declares a variable by assigning to it, and it then lasts until its function ends.
  is_php_local: Bool = false,
}

pub data Mention { at: Int, use: Use, variable: Variable }

pub fn mentions(parsed: Outline, source: Str) -> List<Mention> {
  left_sides = targets.find(parsed)
  var found = unresolved(parsed, source, left_sides)
  var declared = Set<(Text, Scope)>()
  for mention in found {
    if mention.use == :declares {
      // A pattern's own brackets don't make parameters of its names.
      at = left_sides.get(mention.at)?.first else mention.at
      declared.add((mention.variable.name, declared_scope(parsed, at)))
    } else if mention.variable.is_php_local {
      declared.add((mention.variable.name, php_scope(parsed, mention.at)))
    }
  }

  for edit mention in found {
    mention.variable.scope = look_up(parsed, declared, mention.variable.name, mention.at)
    mention.variable.function = function_around(parsed, mention.at)
  }

  found
}

// Whether a write to `other` could explain what's in this variable. Two locals of one function that
// have the same name count as one, since declaring it twice is often the very mistake.
pub fn Variable.may_be(self, other: Variable) -> Bool {
  if other.fields is :one(_) and @fields != :all and @fields != other.fields { return false }
  is_in_reach = other.scope is not :header(_) or (other.is_php_local and @scope is not :header(_))
  is_neighbor = @function == other.function and is_in_reach
  @name == other.name and (@scope == other.scope or is_neighbor)
}

fn unresolved(parsed: Outline, source: Str, left_sides: Map<Int, LeftSide>) -> List<Mention> {
  var found = List<Mention>()

  // The statements and brackets that have declared something, so that `int a, b;` declares b.
  var lists = Set<(Int, Int?)>()
  for at, token in parsed.code {
    if token.kind == :string {
      for name in names_in_holes(source[token.start..token.end]) {
        found.push(Mention { at, use: :reads, variable: Variable { name } })
      }
    }

    list = (parsed.owners[at], parsed.openers[at])
    if keywords.binders.has(parsed.keyword(at)) { lists.add(list) }
    if begins_values(parsed, at) { _ = lists.swap_remove(list) }
    if not token.is_name { continue }
    left = left_sides.get(at)
    var use: Use = if left is not none or writes.assigns(parsed, at) { :assigns } else { :reads }
    if (lists.has(list) and is_listed(parsed, at)) or writes.declares(parsed, at, left) {
      use = :declares
      if writes.is_declared_by_out(parsed, at) {
        _ = lists.swap_remove(list)
      } else {
        lists.add(list)
      }
    }

    // A lone _ throws a value away, so it doesn't tie one line to another.
    if token.text == "_" and use != :declares and parsed.text(at + 1) is not "." | "(" { continue }

    // PHP's field `$total` is read as `$this->total`.
    variable = Variable {
      name: token.text.trim_prefix("$"),
      fields: fields_at(parsed, at),
      is_php_local: use == :assigns and token.text.starts_with("$"),
    }

    found.push(Mention { at, use, variable })
  }

  found
}

// As b is in `int a, b;`, and in Go's `var a, b int`.
fn is_listed(parsed: Outline, at: Int) -> Bool {
  if parsed.text(at - 1) != "," { return false }
  if parsed.text(at + 1) is "=" | "," | ";" | "[" { return true }
  statement = parsed.statement_at(at)
  is_before_type = at < statement.last and parsed.code[at + 1].kind == :word
  is_before_type and parsed.text(statement.first) == "var" and not parsed.is_in_brackets(at)
}

// After Go's `a, b :=` or `var a, b =`, the commas part values and not more names.
fn begins_values(parsed: Outline, at: Int) -> Bool {
  if parsed.text(at) != "=" { return parsed.text(at) == ":=" }
  statement = parsed.statement_at(at)
  if parsed.text(statement.first) != "var" or parsed.text(statement.last) == ";" { return false }
  sides = clauses.items(parsed.ends, statement.first, statement.last).map(item => parsed.text(item))
  commas = sides.split_where(text => text == "=").map(side => side.count(text => text == ","))
  commas is [left, right] and 0 < left == right
}

// A method may use any field.
fn fields_at(parsed: Outline, at: Int) -> Fields {
  is_field = writes.is_member(parsed, at + 2) and parsed.text(at + 3) != "("
  if is_field { :one(parsed.text(at + 2)) } else { :all }
}

// The names in "$a", "${b + c}" and C#'s $"{d}".
fn names_in_holes(string: Str) -> List<Text> {
  has_bare_holes = string.starts_with("$") or string.starts_with("@$")
  var found = List<Text>(), at = 1, is_in_hole = false
  while at < string.size {
    size = tokens.word_size(string.bytes[at..])
    if string[at] == '{' { is_in_hole = has_bare_holes or string[at - 1] == '$' }
    if string[at] == '}' { is_in_hole = false }
    name = string.bytes[at..at + size].utf8_lossy().replace("$", "")
    if (is_in_hole or string[at] == '$') and name != "" { found.push(name) }
    at += max(size, 1)
  }

  found
}

fn declared_scope(parsed: Outline, at: Int) -> Scope {
  // A CSS variable is inherited, so any rule may use it.
  if parsed.text(at).starts_with("--") { return :everywhere }
  statement = parsed.statement_at(at)
  if writes.is_declared_by_out(parsed, at) { return scope_around(parsed, statement) }
  is_parameter = writes.is_before_arrow(parsed, at) or parsed.openers_around(at).any(open => {
    open > statement.first
      and parsed.text(open) == "("
      and not keywords.binders.has(parsed.keyword(open - 1))
  })

  if is_parameter or statement.role == :control { return :header(parsed.owners[at]) }
  scope_around(parsed, statement)
}

// What a loop's header sets belongs to that loop, so that another loop's counter is left out.
fn php_scope(parsed: Outline, at: Int) -> Scope {
  statement = parsed.statement_at(at)
  if parsed.text(statement.first) is "for" | "while" { return :header(parsed.owners[at]) }
  scope_around(parsed, statement)
}

fn scope_around(parsed: Outline, statement: Statement) -> Scope {
  parent = statement.parent else return :everywhere
  if parsed.statements[parent].role == :container { :everywhere } else { :body(parent) }
}

fn look_up(parsed: Outline, declared: Set<(Text, Scope)>, name: Str, at: Int) -> Scope {
  if writes.is_member(parsed, at) { return :everywhere }
  var next: Int? = parsed.owners[at]
  while next is some(index) {
    for scope in [Scope.body(index), :header(index)] {
      if declared.has((name, scope)) { return scope }
    }

    next = parsed.statements[index].parent
  }

  :everywhere
}

// A simple statement that holds others has a callback in it, and so counts as a function.
fn function_around(parsed: Outline, at: Int) -> Int? {
  parsed.statements_around(at)[1..].first_where(it => it.role is not :control | :value)?.first
}
