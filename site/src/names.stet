// Finds each mention of a name, and which variable it means.
import ./keywords
import ./outline { Outline }
import ./tokens
import ./writes

pub type Use = reads | declares | assigns

// Where a variable was declared. The numbers are those of statements. Fields and globals are known
// everywhere, since without types there's no telling whose field `x.total` is.
pub type Scope = everywhere | header(Int) | body(Int)

// Which of a variable's fields a mention is about.
pub type Fields = all | one(Text) | no_fields

pub data Variable {
  name: Text,
  fields: Fields = :all,
  scope: Scope = :everywhere,
  // The first token of the function in which it's mentioned.
  function: Int? = none,
}

pub data Mention { at: Int, use: Use, variable: Variable }

pub fn mentions(parsed: Outline, source: Str) -> List<Mention> {
  var found = unresolved(parsed, source)
  var declared = Set<(Text, Scope)>()
  for mention in found {
    // PHP declares a variable by assigning to it.
    is_php_local = mention.use == :assigns and parsed.text(mention.at).starts_with("$")
    if mention.use == :declares or is_php_local {
      declared.add((mention.variable.name, declared_scope(parsed, mention.at)))
    }
  }

  for edit mention in found {
    mention.variable.scope = look_up(parsed, declared, mention.variable.name, mention.at)
    mention.variable.function = function_around(parsed, mention.at)
  }

  found
}

// Whether a write to `other` could explain what's in this variable. Two locals of one function that
// have the same name count as one, since declaring it twice is often the very mistake.
pub fn Variable.may_be(self, other: Variable) -> Bool {
  if other.fields is :one(_) and @fields != :all and @fields != other.fields { return false }
  is_neighbor = @function == other.function and other.scope is not :header(_)
  @name == other.name and (@scope == other.scope or is_neighbor)
}

fn unresolved(parsed: Outline, source: Str) -> List<Mention> {
  var found = List<Mention>()

  // The statements and brackets that have declared something, so that `int a, b;` declares b.
  var lists = Set<(Int, Int?)>()
  for at, token in parsed.code {
    if token.kind == :string {
      for name in names_in_holes(source[token.start..token.end]) {
        found.push(Mention { at, use: :reads, variable: Variable { name } })
      }
    }

    list = (parsed.owners[at], parsed.openers[at])
    if keywords.binders.has(parsed.keyword(at)) { lists.add(list) }
    if not token.is_name { continue }
    is_listed = lists.has(list)
      and parsed.text(at - 1) == ","
      and parsed.text(at + 1) is "=" | "," | ";" | "["
    var use: Use = if writes.assigns(parsed, at) { :assigns } else { :reads }
    if is_listed or writes.declares(parsed, at) {
      use = :declares
      lists.add(list)
    }

    // PHP's field `$total` is read as `$this->total`.
    variable = Variable { name: token.text.trim_prefix("$"), fields: fields_at(parsed, at) }
    found.push(Mention { at, use, variable })
  }

  found
}

// A method may use any field.
fn fields_at(parsed: Outline, at: Int) -> Fields {
  is_field = writes.is_member(parsed, at + 2) and parsed.text(at + 3) != "("
  if is_field { :one(parsed.text(at + 2)) } else { :all }
}

// The names in "$a", "${b + c}" and C#'s $"{d}".
fn names_in_holes(string: Str) -> List<Text> {
  has_bare_holes = string.starts_with("$") or string.starts_with("@$")
  var found = List<Text>(), at = 1, is_in_hole = false
  while at < string.size {
    size = tokens.word_size(string.bytes[at..])
    if string[at] == '{' { is_in_hole = has_bare_holes or string[at - 1] == '$' }
    if string[at] == '}' { is_in_hole = false }
    name = string.bytes[at..at + size].utf8_lossy().replace("$", "")
    if (is_in_hole or string[at] == '$') and name != "" { found.push(name) }
    at += max(size, 1)
  }

  found
}

fn declared_scope(parsed: Outline, at: Int) -> Scope {
  statement = parsed.statement_at(at)
  is_parameter = writes.is_before_arrow(parsed, at) or parsed.openers_around(at).any(open => {
    open > statement.first
      and parsed.text(open) == "("
      and not keywords.binders.has(parsed.keyword(open - 1))
  })

  if is_parameter or statement.role == :control { return :header(parsed.owners[at]) }
  parent = statement.parent else return :everywhere
  if parsed.statements[parent].role == :container { :everywhere } else { :body(parent) }
}

fn look_up(parsed: Outline, declared: Set<(Text, Scope)>, name: Str, at: Int) -> Scope {
  if writes.is_member(parsed, at) { return :everywhere }
  var next: Int? = parsed.owners[at]
  while next is some(index) {
    for scope in [Scope.body(index), :header(index)] {
      if declared.has((name, scope)) { return scope }
    }

    next = parsed.statements[index].parent
  }

  :everywhere
}

// A simple statement that holds others has a callback in it, and so counts as a function.
fn function_around(parsed: Outline, at: Int) -> Int? {
  parsed.statements_around(at)[1..].first_where(statement => statement.role != :control)?.first
}
