// Tells which of a program's names are its functions, its types and its variables.
import ./dots
import ./functions { Function }
import ./keywords
import ./language { Language }
import ./names { Mention }
import ./outline { Outline }
import ./scopes { Scope }
import ./writes

pub type Glossary {
  pub readonly language: Language,
  pub readonly functions: Map<Text, List<Function>>,
  // The same functions, by the positions of their names.
  pub readonly definitions: Map<Int, Function>,
  pub readonly types: Set<Text>,
  // Where each variable is declared.
  variables: Map<(Text, Scope), List<Int>> = Map(),
  // The variables that a function is assigned to.
  holders: Set<(Text, Scope)> = Set(),
}

pub fn Glossary.new(
  outline: Outline,
  defined: [Function],
  mentions: [Mention],
  language: Language,
) -> Glossary {
  var glossary = Glossary {
    language,
    functions: defined.filter(function => function.name != "").group_by(function => function.name),
    definitions: Map.of(defined.filter_map(it => it.named_at.map(at => (at, it))), pair => pair),
    types: Set.of(
      outline.statements
        .filter(statement => statement.role == :container)
        .filter_map(statement => functions.class_around(outline, statement.first))
        .map(at => "{outline.text(at)}")
    ),
  }

  for mention in mentions {
    at = mention.at
    key = (mention.variable.name, mention.variable.scope)
    if glossary.definitions.get(at)?.is_assigned == true { glossary.holders.add(key) }
    if glossary.definitions.has(at) { continue }

    // PHP makes a variable by first assigning it, unless `global` has brought it in.
    is_made = mention.variable.outlives_block
      and not glossary.variables.has(key)
      and (key.1 != :everywhere or mention.variable.function is none)
    if mention.use != :declares and not is_made and not is_bare_field(outline, mention) { continue }
    is_type = keywords.containers.has(outline.keyword(at - 1)) or outline.text(at + 1) == "struct"
    is_function = glossary.functions.has(outline.text(at)) and is_prototype(outline, mention)
    if not is_type and not is_function { glossary.variables.get_or_insert(key, []).push(at) }
  }

  glossary
}

pub fn Glossary.functions_named(self, name: Str) -> [Function] {
  @functions.get(name) else return []
}

pub fn Glossary.is_variable(self, mention: Mention) -> Bool {
  key = (mention.variable.name, mention.variable.scope)
  @variables.has(key) and not @holders.has(key)
}

// Where the variable that a mention uses may have been declared.
pub fn Glossary.declarations_of(self, outline: Outline, mention: Mention) -> List<Int> {
  at = mention.at
  if mention.use == :declares or writes.is_label(outline, at) { return [] }
  places = @variables.get((mention.variable.name, mention.variable.scope)) else return []

  // Only JavaScript imports variables.
  all = places.filter(place => {
    @language == :javascript or outline.text(outline.statement_at(place).lead) != "import"
  })

  is_member = dots.is_member(outline.code, at)
  if not is_member or keywords.selves.has(outline.text(at - 2)) {
    class = class_of(outline, at)
    own = all.filter(place => class_of(outline, place) == class)
    if class is not none and not own.is_empty() { return own }
  }

  all.filter(place => not is_member or class_of(outline, place) is not none)
}

// The first token of the class or the like that a token is in.
fn class_of(outline: Outline, at: Int) -> Int? {
  outline.statements_around(at).first_where(statement => statement.role == :container)?.first
}

// A field with no type, as in JavaScript's `count = 0;` and PHP's `private $count;`.
fn is_bare_field(outline: Outline, mention: Mention) -> Bool {
  at = mention.at
  (mention.use == :assigns or outline.text(at).starts_with("$"))
    and outline.is_in_class(outline.statement_at(at))
    and not outline.is_in_brackets(at)
    and not outline.is_in_value(at)
}

// As `int twice(int n);` is. Go's `go work(n)` only looks like one.
pub fn is_prototype(outline: Outline, mention: Mention) -> Bool {
  at = mention.at
  mention.use == :declares
    and outline.text(at + 1) == "("
    and outline.text(at - 1) != "go"
    and outline.statement_at(at).role != :control
    and not outline.is_in_brackets(at)
    and not outline.is_in_value(at)
}
