// Finds where a program uses its own functions, by calling them or passing them. It goes by their
// names alone.
import ./clauses
import ./dots
import ./functions
import ./glossary { Glossary, is_prototype }
import ./language { Language }
import ./names { Mention }
import ./outline { Outline }
import ./writes

// `at` is the position of the name, or of the string that has it.
pub data Call { at: Int, name: Text }

// They come in the order of the code.
pub fn find(outline: Outline, source: Str, mentions: [Mention], known: Glossary) -> List<Call> {
  var found = List<Call>()
  if known.functions.is_empty() { return found }
  for at, token in outline.code {
    if known.definitions.has(at) { continue }
    from = mentions.partition_point(mention => mention.at < at)
    here = mentions[from..mentions.partition_point(mention => mention.at <= at)]
    used: List<Text> = if token.kind == :string {
      named_in_string(outline, at, source[token.start..token.end], here, known.language)
    } else if other_constructor(outline, at) is some(class) {
      [outline.text(class)]
    } else if known.functions.has(token.text) and is_use(outline, at, here, known) {
      [token.text]
    } else {
      continue
    }

    for name in used {
      if known.functions.has(name) { found.push(Call { at, name }) }
    }
  }

  found
}

// Whether a function's name stands here for the function. `here` has the mentions of this token.
fn is_use(outline: Outline, at: Int, here: [Mention], known: Glossary) -> Bool {
  (before, name) = (outline.text(at - 1), outline.text(at))
  after = outline.after_type_arguments(at + 1)
  if before == "new" { return outline.text(after) != "[" }
  if outline.text(after) == "(" {
    return not here.any(mention => is_prototype(outline, mention))
  }

  // C++ needs no `new`, as in `Student ada("Ada");`.
  if known.types.has(name) {
    return known.language == :cpp
      and outline.code.get(after)?.is_name == true
      and not outline.is_in_brackets(at)
      and outline.statement_at(at).role != :function
  }

  // An `&` makes it look like a write.
  if not here.any(mention => mention.use == :reads or (mention.use, before) is (:assigns, "&")) {
    return false
  }

  if before == "::" { return true }
  if writes.is_label(outline, at) or here.any(mention => known.is_variable(mention)) {
    return false
  }

  if not dots.is_member(outline.code, at) { return true }
  if known.language == :kotlin and outline.text(after) == `{` { return true }

  // Only some languages let a method be passed as `shop.total`. In the rest that's a field.
  known.functions_named(name).any(function => {
    is_method =
      outline.openers[function.first] is not none or outline.text(function.first + 1) == "("
    function.is_assigned or (is_method and known.language is :csharp | :dart | :go | :javascript)
  })
}

// The names that a string's holes call or pass, or the one that PHP passes as `usort($a, 'order')`.
fn named_in_string(
  outline: Outline,
  at: Int,
  string: Str,
  here: [Mention],
  language: Language,
) -> List<Text> {
  if language == :php {
    is_argument = outline.text(at - 1) is "(" | "," and outline.text(at + 1) is ")" | ","
    if is_argument and here.is_empty() { return [string.replace("'", "").replace(`"`, "")] }
  }

  here
    .map(mention => mention.variable.name)
    .filter(name => string.contains("{name}(") or string.contains("({name})"))
}

// The name of the class whose constructor is called by `this(…)`, `super(…)`, C#'s `: base(…)` or
// PHP's `parent::__construct(…)`.
fn other_constructor(outline: Outline, at: Int) -> Int? {
  if outline.text(at + 1) != "(" { return none }
  if outline.keyword(at) == "this" { return functions.class_around(outline, at) }
  if (outline.text(at - 1), outline.text(at)) is not (_, "super")
      | (":", "base")
      | ("::", "__construct") {
    return none
  }

  class = try functions.class_around(outline, at)
  header = clauses.items(outline.ends, class, outline.statement_at(class).header_last)
  1 + try header.first_where(item => outline.text(item) is "extends" | ":")
}
