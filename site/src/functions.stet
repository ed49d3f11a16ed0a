// Finds the functions that a program defines, with or without a name.
import ./clauses
import ./dots
import ./keywords
import ./language { Language }
import ./outline { Outline, Statement }
import ./writes

// The numbers are positions in the outline's `code`.
pub data Function {
  // What it's called by, which for a constructor is the name of its class. It's empty if it has
  // none.
  name: Text = "",
  named_at: Int? = none,
  // Whether the name is a variable or a key, as in `const twice = (n) => n * 2`.
  is_assigned: Bool = false,
  first: Int,
  // What's before this belongs to the code around it, as `button.onclick =` does.
  start: Int,
  // The brace, the arrow or the `=` that its body comes after.
  header_last: Int,
  last: Int,
}

// These look like a call with a block, but head a block of the function around them.
const block_words = keywords.set_of("synchronized lock fixed using with when match")

// A function comes before those that are inside it.
pub fn find(outline: Outline, language: Language) -> List<Function> {
  if language == :css { return [] }
  var found = List<Function>(), bodies = Set<Int>()
  for at, token in outline.code {
    if token.is_in_style { continue }
    function = with_keyword(outline, at, language)
      else without_keyword(outline, at, language)
      else lambda(outline, at, language)
      else other_block(outline, at, language)
      else continue
    if bodies.has(function.header_last) { continue }
    bodies.add(function.header_last)
    found.push(function)
  }

  found
}

// As in `function f(a) {`, `func (s *Shop) f(a int) int {` and `fun Int.f() = 1`, or with no name.
fn with_keyword(outline: Outline, at: Int, language: Language) -> Function? {
  word = outline.text(at)
  is_keyword = keywords.functions.has(outline.keyword(at))
    or (word, language) is ("fn", :php) | ("delegate", :csharp)
  if not is_keyword or dots.is_member(outline.code, at) { return none }
  rest = items_from(outline, at + 1)
  open = try rest.first_where(item => outline.text(item) is "(" | `{`)
  body = try rest.first_where(item => {
    outline.text(item) is `{` | "=>" or (outline.text(item) == "=" and language != :rust)
  })

  if body <= open or (outline.text(body) == "=" and word != "fun") { return none }
  after = outline.ends[open] + 1
  name = match word {
    "func" if open == at + 1 and outline.text(after + 1) == "(" => after
    "fun" => open - 1
    else => if outline.text(at + 1) is "*" | "&" { at + 2 } else { at + 1 }
  }

  literal = nameless(outline, at, body)
  assigned(outline, literal)
    else if outline.code[name].is_name { named(outline, name, body) } else { literal }
}

// As in `int f(int a) {`, `int f(int a) => a;` and a method of a JavaScript object, given the name.
fn without_keyword(outline: Outline, at: Int, language: Language) -> Function? {
  word = outline.text(at)
  if not outline.code[at].is_name and word != "delete" { return none }
  if language == :kotlin { return kotlin_constructor(outline, at) }
  open = outline.after_type_arguments(at + 1)
  if language is :go | :php | :rust or outline.text(open) != "(" { return none }

  statement = outline.statement_at(at)
  if outline.text(at - 1) is "new" | "@" | "~" | "record" or keywords.control.has(word) {
    return none
  }

  if at == statement.lead and block_words.has(word) { return none }
  after = outline.ends[open] + 1
  if outline.text(after) == `{` and (at == statement.first or begins_entry(outline, at)) {
    return named(outline, at, after)
  }

  if outline.is_in_brackets(at) or statement.role is :control | :value { return none }
  before_arrow = if outline.text(after) == "async" { after } else { after - 1 }
  body = if outline.text(before_arrow + 1) == "=>"
      and writes.is_before_arrow(outline, before_arrow) {
    before_arrow + 1
  } else if at < statement.header_last and heads_body(outline, statement) {
    statement.header_last
  } else if language == :dart
      and class_around(outline, at) is some(class)
      and outline.text(class)
        == outline.text(if dots.is_member(outline.code, at) { at - 2 } else { at })
      and outline.is_in_class(statement) {
    // Dart's constructors often have no body.
    statement.last
  } else {
    return none
  }

  if outline.is_in_value(at) { none } else { named(outline, at, body) }
}

fn kotlin_constructor(outline: Outline, at: Int) -> Function? {
  if outline.text(at) is not "constructor" | "init" or outline.text(at - 1) == "fun" { return none }
  statement = outline.statement_at(at)
  if not outline.is_in_class(statement) or outline.is_in_value(at) { return none }
  if outline.is_in_brackets(at) or outline.text(at + 1) is not "(" | `{` { return none }
  Function {
    ..named(outline, at, statement.header_last),
    name: outline.text(try class_around(outline, at)),
  }
}

// As in `(a) => a`, `a -> a`, Rust's `|a| a`, Kotlin's `= { a }`, `[&](int a) {` and Dart's
// `(a) {`.
fn lambda(outline: Outline, at: Int, language: Language) -> Function? {
  (before, word, after) = (outline.text(at - 1), outline.text(at), outline.ends[at] + 1)
  if word != "(" and not outline.code[at].is_name and word is not "|" | "||" | "[" | `{` {
    return none
  }

  begins_value = before is "=" | "(" | "," | ":" | "return" | "move"
  body = match (language, word) {
    (:rust, "||") if begins_value => at
    (:rust, "|") if begins_value => try items_from(outline, after, past_commas: true)
      .first_where(item => outline.text(item) == "|")
    (:kotlin, `{`) if before == "=" => at
    (:cpp | :c, "[") if begins_value and outline.text(after) is "(" | `{` =>
      try items_from(outline, after).first_where(item => outline.text(item) == `{`)
    (:rust | :kotlin, _) | (_, "|" | "||" | "[" | `{`) => return none
    (:dart, "(") if begins_value and outline.text(after) == `{` => after
    (:dart, "(") if outline.text(after) == "async" and outline.text(after + 1) is `{` | "=>" =>
      after + 1
    else => if writes.is_before_arrow(outline, after - 1) { after } else { return none }
  }

  literal = nameless(outline, at, body)
  assigned(outline, literal) else literal
}

// The brace of a function that isn't called by a name, such as an operator or a C# `get`.
fn other_block(outline: Outline, at: Int, language: Language) -> Function? {
  statement = outline.statement_at(at)
  if at != statement.header_last or language is :go | :php | :rust { return none }
  if not heads_body(outline, statement) or outline.is_in_value(at) { return none }
  words = clauses.items(outline.ends, statement.lead, at).map(item => outline.text(item))
  if block_words.has(words[0]) or words.any(word => word is "record" | "object" | "fun") {
    return none
  }

  if language != :kotlin and not words.any(word => word is "(" | "get" | "set") { return none }
  nameless(outline, if language == :kotlin { at } else { statement.first }, at)
}

// An arrow in the header would make it a lambda's or a branch's.
fn heads_body(outline: Outline, statement: Statement) -> Bool {
  is_template = statement.role == :container
    and outline.text(statement.lead) == "template"
    and outline.text(statement.header_last - 1) == ")"
  (statement.role == :function or is_template)
    and not clauses.items(outline.ends, statement.lead, statement.header_last)
      .any(item => outline.code[item].kind == :arrow or outline.text(item) == "=>")
}

// Whether this name begins an entry of an object, as in `{ size: 1, async load() { … } }`.
fn begins_entry(outline: Outline, at: Int) -> Bool {
  var first = at
  while outline.text(first - 1) is "async" | "get" | "set" | "*" { first -= 1 }
  outline.text(first - 1) is `{` | ","
    and outline.openers[at].map(open => outline.text(open)) == `{`
}

fn nameless(outline: Outline, start: Int, body: Int) -> Function {
  header_last = if outline.text(body) != `{` and outline.text(body + 1) == `{` {
    body + 1
  } else {
    body
  }

  last = if outline.text(header_last) == `{` {
    outline.ends[header_last]
  } else {
    outline.ends[items_from(outline, body).last() else body]
  }

  Function { first: start, start, header_last, last }
}

fn named(outline: Outline, at: Int, body: Int) -> Function {
  var function = Function { ..nameless(outline, at, body), name: outline.text(at), named_at: at }
  if function.name is "constructor" | "__construct" and class_around(outline, at) is some(class) {
    function.name = outline.text(class)
  }

  if outline.is_in_brackets(at)
      or begins_entry(outline, at) and outline.text(function.last + 1) == "," {
    return function
  }

  // Its first brace may not be its body's, as in `func f() interface{} {`.
  statement = outline.statement_at(at)
  (function.first, function.last) = (statement.first, statement.last)

  // The branches of Kotlin's `fun f() = if (a)` look like statements of their own.
  while outline.text(body) == "=" and outline.code.get(function.last + 1) is some(next) {
    is_inside = next.indent > outline.code[at].indent or next.text is "else" | "catch" | "finally"
    if not is_inside or next.kind is :close(_) { break }
    function.last = outline.statement_at(function.last + 1).chain_last
  }

  function
}

// The same function under the name that it's assigned to, if there is one.
fn assigned(outline: Outline, literal: Function) -> Function? {
  sign = literal.start - if outline.text(literal.start - 1) is "async" | "move" { 2 } else { 1 }
  statement = outline.statement_at(literal.start)
  var name = sign - 1
  if name < statement.first { return none }
  match outline.text(sign) {
    ":" if begins_entry(outline, name) => {}
    // In round brackets it's an argument's label, or a parameter's default.
    "=" | ":=" if outline.openers[sign].map(open => outline.text(open)) != "(" => {
      name = typed_name(outline, statement, sign) else name
    }
    else => return none
  }

  if not outline.code[name].is_name { return none }
  var function = Function { ..literal, name: outline.text(name), named_at: name, is_assigned: true }
  is_alone = not outline.is_in_brackets(name) and outline.text(name - 1) != ","
  function.first = if is_alone { statement.first } else { name }
  if outline.text(function.last + 1) == ";" { function.last += 1 }
  function
}

// As `f` is in `val f: (Int) -> Int =` and in Go's `var f func(int) int =`, given the `=`.
fn typed_name(outline: Outline, statement: Statement, sign: Int) -> Int? {
  before = clauses.items(outline.ends, statement.first, sign - 1)
  if before.any(item => outline.text(item) == "=") { return none }
  binder = try before.first_where(item => {
    keywords.binders.has(outline.keyword(item)) and outline.text(item + 2) is ":" | "func"
  })

  binder + 1
}

// The items from a token to the end of its statement, or of its part of the brackets that it's in.
fn items_from(outline: Outline, first: Int, past_commas: Bool = false) -> List<Int> {
  if first >= outline.code.size { return [] }
  last = outline.statement_at(first).last
  stops_at_comma = not past_commas and outline.is_in_brackets(first)
  var found = List<Int>(), at = first
  while at <= last and outline.code[at].kind is not :close(_) and outline.text(at) != ";" {
    if stops_at_comma and outline.text(at) == "," { break }
    found.push(at)
    at = outline.ends[at] + 1
  }

  found
}

// The position of the name of the class that a token is in.
pub fn class_around(outline: Outline, at: Int) -> Int? {
  class = try outline.statements_around(at).first_where(statement => statement.role == :container)
  word = try clauses.items(outline.ends, class.first, class.header_last).first_where(item => {
    keywords.containers.has(outline.text(item)) and outline.code.get(item + 1)?.is_name == true
  })

  word + 1
}
