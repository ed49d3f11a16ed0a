// Finds where a program uses its own functions, by calling them or passing them. It goes by their
// names alone.
import ./clauses
import ./functions { Function }
import ./keywords
import ./language { Language }
import ./names { Mention }
import ./outline { Outline }
import ./scopes { Scope }
import ./writes

// `at` is the position of the name, or of the string that has it.
pub data Call { at: Int, name: Text }

// What a program's names stand for.
pub type Glossary {
  language: Language,
  functions: Map<Text, List<Function>>,
  // Where those functions are given their names.
  definitions: Set<Int>,
  types: Set<Text>,
  // Where each variable is declared.
  variables: Map<(Text, Scope), List<Int>> = Map(),
  // The variables that a function is assigned to.
  holders: Set<(Text, Scope)> = Set(),
}

pub fn Glossary.new(
  parsed: Outline,
  defined: [Function],
  mentions: [Mention],
  language: Language,
) -> Glossary {
  var glossary = Glossary {
    language,
    functions: defined.filter(function => function.name != "").group_by(function => function.name),
    definitions: Set.of(defined.filter_map(function => function.named_at)),
    types: Set.of(
      parsed.statements
        .filter(statement => statement.role == :container)
        .filter_map(statement => functions.class_around(parsed, statement.first))
        .map(at => "{parsed.text(at)}")
    ),
  }

  assigned = Set.of(defined.filter(it => it.is_assigned).filter_map(it => it.named_at))
  for mention in mentions {
    at = mention.at
    key = (mention.variable.name, mention.variable.scope)
    if assigned.has(at) { glossary.holders.add(key) }
    if mention.use != :declares or glossary.definitions.has(at) { continue }
    is_type = keywords.containers.has(parsed.keyword(at - 1)) or parsed.text(at + 1) == "struct"
    is_function = glossary.functions.has(parsed.text(at)) and is_prototype(parsed, mention)
    if not is_type and not is_function { glossary.variables.get_or_insert(key, []).push(at) }
  }

  glossary
}

pub fn Glossary.functions_named(self, name: Str) -> [Function] {
  @functions.get(name) else return []
}

// They come in the order of the code.
pub fn find(parsed: Outline, source: Str, mentions: [Mention], glossary: Glossary) -> List<Call> {
  var found = List<Call>()
  if glossary.functions.is_empty() { return found }
  for at, token in parsed.code {
    if glossary.definitions.has(at) { continue }
    from = mentions.partition_point(mention => mention.at < at)
    here = mentions[from..mentions.partition_point(mention => mention.at <= at)]
    used: List<Text> = if token.kind == :string {
      named_in_string(parsed, at, source[token.start..token.end], here, glossary.language)
    } else if other_constructor(parsed, at) is some(class) {
      [parsed.text(class)]
    } else if glossary.functions.has(token.text) and glossary.is_use(parsed, at, here) {
      [token.text]
    } else {
      continue
    }

    for name in used {
      if glossary.functions.has(name) { found.push(Call { at, name }) }
    }
  }

  found
}

// Whether a function's name stands here for the function. `here` has the mentions of this token.
fn Glossary.is_use(self, parsed: Outline, at: Int, here: [Mention]) -> Bool {
  (before, name) = (parsed.text(at - 1), parsed.text(at))
  after = functions.after_type_arguments(parsed, at + 1)
  if before == "new" { return parsed.text(after) != "[" }
  if parsed.text(after) == "(" {
    return not here.any(mention => is_prototype(parsed, mention))
  }

  // C++ needs no `new`, as in `Student ada("Ada");`.
  if @types.has(name) {
    return @language == :cpp
      and parsed.code.get(after)?.is_name == true
      and not parsed.is_in_brackets(at)
      and parsed.statement_at(at).role != :function
  }

  // An `&` makes it look like a write.
  if not here.any(mention => mention.use == :reads or (mention.use, before) is (:assigns, "&")) {
    return false
  }

  if before == "::" { return true }
  is_label = parsed.text(at + 1) == ":" and before is "(" | `{` | ","
  if is_label or here.any(mention => @is_variable(mention)) { return false }
  if not writes.is_member(parsed, at) { return true }
  if @language == :kotlin and parsed.text(after) == `{` { return true }

  // Only some languages let a method be passed as `shop.total`. In the rest that's a field.
  @functions_named(name).any(function => {
    is_method = parsed.openers[function.first] is not none or parsed.text(function.first + 1) == "("
    function.is_assigned or (is_method and @language is :csharp | :dart | :go | :javascript)
  })
}

pub fn Glossary.is_variable(self, mention: Mention) -> Bool {
  key = (mention.variable.name, mention.variable.scope)
  @variables.has(key) and not @holders.has(key)
}

// As `int twice(int n);` is. Go's `go work(n)` only looks like one.
fn is_prototype(parsed: Outline, mention: Mention) -> Bool {
  at = mention.at
  mention.use == :declares
    and parsed.text(at + 1) == "("
    and parsed.text(at - 1) != "go"
    and parsed.statement_at(at).role != :control
    and not parsed.is_in_brackets(at)
    and not parsed.is_in_value(at)
}

// The names that a string's holes call or pass, or the one that PHP passes as `usort($a, 'order')`.
fn named_in_string(
  parsed: Outline,
  at: Int,
  string: Str,
  here: [Mention],
  language: Language,
) -> List<Text> {
  if language == :php {
    is_argument = parsed.text(at - 1) is "(" | "," and parsed.text(at + 1) is ")" | ","
    if is_argument and here.is_empty() { return [string.replace("'", "").replace(`"`, "")] }
  }

  here
    .map(mention => mention.variable.name)
    .filter(name => string.contains("{name}(") or string.contains("({name})"))
}

// The name of the class whose constructor is called by `this(…)`, `super(…)`, C#'s `: base(…)` or
// PHP's `parent::__construct(…)`.
fn other_constructor(parsed: Outline, at: Int) -> Int? {
  if parsed.text(at + 1) != "(" { return none }
  if parsed.keyword(at) == "this" { return functions.class_around(parsed, at) }
  if (parsed.text(at - 1), parsed.text(at)) is not (_, "super")
      | (":", "base")
      | ("::", "__construct") {
    return none
  }

  class = try functions.class_around(parsed, at)
  header = clauses.items(parsed.ends, class, parsed.statement_at(class).header_last)
  1 + try header.first_where(item => parsed.text(item) is "extends" | ":")
}
