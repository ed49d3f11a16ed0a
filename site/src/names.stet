// Finds each mention of a name, and which variable it means.
import ./clauses
import ./dots
import ./keywords
import ./language { Language }
import ./outline { Outline }
import ./prose
import ./scopes { Declarations, Scope }
import ./targets { LeftSide }
import ./writes

pub type Use = reads | declares | assigns

// Which of a variable's fields a mention is about.
pub type Fields = all | one(Text) | no_fields

pub data Variable {
  name: Text,
  fields: Fields = :all,
  scope: Scope = :everywhere,
  // The first token of the function in which it's mentioned.
  function: Int? = none,
  // Whether this makes a variable that lasts until its function ends, as an assignment does in PHP
  // and a `var` does in JavaScript.
  outlives_block: Bool = false,
}

pub data Mention { at: Int, use: Use, variable: Variable }

// A name that may mean several variables has a mention for each.
pub fn mentions(outline: Outline, source: Str, language: Language) -> List<Mention> {
  left_sides = targets.find(outline)
  var found = unresolved(outline, source, language, left_sides)
  var declared = Declarations()

  // The names that PHP functions share with the code around them, and those functions.
  var shared = Set<(Text, Int?)>()
  for edit mention in found {
    edit variable = mention.variable
    variable.function = function_around(outline, mention.at)

    // A pattern's own brackets don't make parameters of its names.
    at = left_sides.get(mention.at)?.first else mention.at
    if sharing_function(outline, at) is some(function) { shared.add((variable.name, function)) }
    declaration = if variable.outlives_block
        and not shared.has((variable.name, variable.function)) {
      scopes.lasting_declaration_at(outline, at)
    } else if mention.use == :declares {
      scopes.declaration_at(outline, at)
    } else {
      continue
    }

    declared.add(variable.name, declaration)
    variable.scope = declaration.scope
  }

  found.flat_map(mention => resolve(outline, declared, mention))
}

fn resolve(outline: Outline, declared: Declarations, mention: Mention) -> List<Mention> {
  if mention.use == :declares and not mention.variable.outlives_block { return [mention] }
  declared.look_up(outline, mention.variable.name, mention.at)
    .map(scope => Mention { ..mention, variable: Variable { ..mention.variable, scope } })
}

// Whether a write to `other` could explain what's in this variable. Two locals of one function that
// have the same name count as one, since declaring it twice is often the very mistake.
pub fn Variable.may_be(self, other: Variable) -> Bool {
  if other.fields is :one(_) and @fields != :all and @fields != other.fields { return false }
  is_in_reach = other.scope is not :header(_) or (other.outlives_block and @scope is not :header(_))
  is_neighbor = @function == other.function and is_in_reach
  @name == other.name and (@scope == other.scope or is_neighbor)
}

fn unresolved(
  outline: Outline,
  source: Str,
  language: Language,
  left_sides: Map<Int, LeftSide>,
) -> List<Mention> {
  var found = List<Mention>()

  // The statements and brackets that have declared something, so that `int a, b;` declares b.
  var lists = Set<(Int, Int?)>()

  // A name that has had a `let` or the like isn't PHP's, even if it begins with a $.
  var bound = Set<Text>()
  for at, token in outline.code {
    if token.kind == :string {
      for name in names_in_holes(source.bytes[token.start..token.end], language) {
        found.push(Mention { at, use: :reads, variable: Variable { name } })
      }
    }

    list = (outline.owners[at], outline.openers[at])
    if keywords.binders.has(outline.keyword(at)) and outline.text(at - 1) != "&" { lists.add(list) }
    if token.text == ";" or begins_values(outline, at) { _ = lists.swap_remove(list) }
    if not token.is_name { continue }
    left = left_sides.get(at)
    var use: Use = if left is not none or writes.assigns(outline, at, language) {
      :assigns
    } else {
      :reads
    }

    if writes.is_bare_loop_variable(outline, at) {
      use = if language == :kotlin { :declares } else { :assigns }
    } else if (lists.has(list) and is_listed(outline, at)) or writes.declares(outline, at, left) {
      use = :declares
      if writes.is_declared_by_out(outline, at) {
        _ = lists.swap_remove(list)
      } else {
        lists.add(list)
      }
    }

    // A lone _ throws a value away, so it doesn't tie one line to another.
    if token.text == "_" and use != :declares and outline.text(at + 1) is not "." | "(" { continue }

    has_dollar = token.text.starts_with("$")
    if has_dollar and keywords.binders.has(outline.keyword(at - 1)) { bound.add(token.text) }
    is_php_local = use == :assigns and has_dollar and not bound.has(token.text)
    is_var =
      use == :declares and language == :javascript and is_in_var(outline, left?.first else at)

    // PHP's field `$total` is read as `$this->total`.
    variable = Variable {
      name: token.text.trim_prefix("$"),
      fields: fields_at(outline, at),
      outlives_block: is_php_local or is_var,
    }

    found.push(Mention { at, use, variable })
  }

  found
}

// Whether a name or a pattern is in a list that begins with `var`.
fn is_in_var(outline: Outline, at: Int) -> Bool {
  first = max(outline.statement_at(at).first, outline.openers[at].map(open => open + 1) else 0)
  outline.text(first) == "var" and not writes.is_before_arrow(outline, at)
}

// As b is in `int a, b;` and `int *a, *b;`, and in Go's `var a, b int`.
fn is_listed(outline: Outline, at: Int) -> Bool {
  var first = at

  // Among a call's arguments, these signs are operators.
  if not outline.is_in_brackets(at)
      or outline.openers[at].map(open => outline.text(open - 1)) == "for" {
    while outline.text(first - 1) is "*" | "&" { first -= 1 }
  }

  if outline.text(first - 1) != "," { return false }
  if outline.text(at + 1) is "=" | "," | ";" | "[" { return true }
  statement = outline.statement_at(at)
  is_before_type = at < statement.last and outline.code[at + 1].kind == :word
  is_before_type and outline.text(statement.first) == "var" and not outline.is_in_brackets(at)
}

// After Go's `a, b :=` or `var a, b =`, the commas part values and not more names.
fn begins_values(outline: Outline, at: Int) -> Bool {
  if outline.text(at) != "=" { return outline.text(at) == ":=" }
  statement = outline.statement_at(at)
  if outline.text(statement.first) != "var" or outline.text(statement.last) == ";" { return false }
  sides =
    clauses.items(outline.ends, statement.first, statement.last).map(item => outline.text(item))
  commas = sides.split_where(text => text == "=").map(side => side.count(text => text == ","))
  commas is [left, right] and 0 < left == right
}

// A method may use any field.
fn fields_at(outline: Outline, at: Int) -> Fields {
  is_field = dots.is_member(outline.code, at + 2) and outline.text(at + 3) != "("
  if is_field { :one(outline.text(at + 2)) } else { :all }
}

// The names in "$a", "${b + c}", C#'s $"{d}" and Rust's "{e}".
fn names_in_holes(string: [u8], language: Language) -> List<Text> {
  is_code = prose.hole_mask(string, language)
  var found = List<Text>(), at = 0
  while at < string.size {
    size = name_size(string[at..])
    is_shown = is_code[at] or ["$", `${`, "$this->"].any(lead => string[..at].ends_with(lead))
    if size > 0 and is_shown and not string[at].is_digit() {
      found.push(string[at..at + size].utf8_lossy())
    }

    at += max(size, 1)
  }

  found
}

// Among prose, a name stops at the next $, and at a sign such as ₦, ’ or an emoji.
fn name_size(text: [u8]) -> Int {
  for at, byte in text {
    is_letter = match byte {
      'a'..='z' | 'A'..='Z' | '0'..='9' | '_' => true
      // These go on with the character before them.
      0x80..=0xBF => at > 0
      // The signs begin with the bytes that are left out here.
      0xC3..=0xE1 | 0xE3..=0xEE => true
      else => false
    }

    if not is_letter { return at }
  }

  text.size
}

// A simple statement that holds others has a callback in it, and so counts as a function.
fn function_around(outline: Outline, at: Int) -> Int? {
  outline.statements_around(at)[1..].first_where(it => it.role is not :control | :value)?.first
}

// The function that `global $a;` or `use (&$a)` lets change an outer variable.
fn sharing_function(outline: Outline, at: Int) -> Int? {
  if not writes.brings_in(outline, at) { return none }
  if not outline.is_in_brackets(at) { return function_around(outline, at) }
  if outline.text(at - 1) == "&" { outline.statement_at(at).first } else { none }
}
