// Finds the functions that a program defines, with or without a name.
import ./clauses
import ./keywords
import ./language { Language }
import ./outline { Outline, Statement }
import ./writes

// The numbers are positions in the outline's `code`.
pub data Function {
  // What it's called by, which for a constructor is the name of its class. It's empty if it has
  // none.
  name: Text = "",
  named_at: Int? = none,
  // Whether the name is a variable or a key, as in `const twice = (n) => n * 2`.
  is_assigned: Bool = false,
  first: Int,
  // What's before this belongs to the code around it, as `button.onclick =` does.
  start: Int,
  // The brace, the arrow or the `=` that its body comes after.
  header_last: Int,
  last: Int,
}

// These look like a call with a block, but head a block of the function around them.
const block_words = keywords.set_of("synchronized lock fixed using with when match")

// A function comes before those that are inside it.
pub fn find(parsed: Outline, language: Language) -> List<Function> {
  if language == :css { return [] }
  var found = List<Function>(), bodies = Set<Int>()
  for at, token in parsed.code {
    if token.is_in_style { continue }
    function = with_keyword(parsed, at, language)
      else without_keyword(parsed, at, language)
      else lambda(parsed, at, language)
      else other_block(parsed, at, language)
      else continue
    if bodies.has(function.header_last) { continue }
    bodies.add(function.header_last)
    found.push(function)
  }

  found
}

// As in `function f(a) {`, `func (s *Shop) f(a int) int {` and `fun Int.f() = 1`, or with no name.
fn with_keyword(parsed: Outline, at: Int, language: Language) -> Function? {
  word = parsed.text(at)
  is_keyword = keywords.functions.has(parsed.keyword(at))
    or (word, language) is ("fn", :php) | ("delegate", :csharp)
  if not is_keyword or writes.is_member(parsed, at) { return none }
  rest = items_from(parsed, at + 1)
  open = try rest.first_where(item => parsed.text(item) is "(" | `{`)
  body = try rest.first_where(item => {
    parsed.text(item) is `{` | "=>" or (parsed.text(item) == "=" and language != :rust)
  })

  if body <= open or (parsed.text(body) == "=" and word != "fun") { return none }
  after = parsed.ends[open] + 1
  name = match word {
    "func" if open == at + 1 and parsed.text(after + 1) == "(" => after
    "fun" => open - 1
    else => if parsed.text(at + 1) is "*" | "&" { at + 2 } else { at + 1 }
  }

  literal = nameless(parsed, at, body)
  assigned(parsed, literal)
    else if parsed.code[name].is_name { named(parsed, name, body) } else { literal }
}

// As in `int f(int a) {`, `int f(int a) => a;` and a method of a JavaScript object, given the name.
fn without_keyword(parsed: Outline, at: Int, language: Language) -> Function? {
  word = parsed.text(at)
  if not parsed.code[at].is_name and word != "delete" { return none }
  if language == :kotlin { return kotlin_constructor(parsed, at) }
  open = after_type_arguments(parsed, at + 1)
  if language is :go | :php | :rust or parsed.text(open) != "(" { return none }

  statement = parsed.statement_at(at)
  if parsed.text(at - 1) is "new" | "@" | "~" | "record" or keywords.control.has(word) {
    return none
  }

  if at == statement.lead and block_words.has(word) { return none }
  after = parsed.ends[open] + 1
  if parsed.text(after) == `{` and (at == statement.first or begins_entry(parsed, at)) {
    return named(parsed, at, after)
  }

  if parsed.is_in_brackets(at) or statement.role is :control | :value { return none }
  before_arrow = if parsed.text(after) == "async" { after } else { after - 1 }
  body = if parsed.text(before_arrow + 1) == "=>" and writes.is_before_arrow(parsed, before_arrow) {
    before_arrow + 1
  } else if at < statement.header_last and heads_body(parsed, statement) {
    statement.header_last
  } else if language == :dart
      and class_around(parsed, at) is some(class)
      and parsed.text(class) == parsed.text(if writes.is_member(parsed, at) { at - 2 } else { at })
      and parsed.is_in_class(statement) {
    // Dart's constructors often have no body.
    statement.last
  } else {
    return none
  }

  if parsed.is_in_value(at) { none } else { named(parsed, at, body) }
}

fn kotlin_constructor(parsed: Outline, at: Int) -> Function? {
  if parsed.text(at) is not "constructor" | "init" or parsed.text(at - 1) == "fun" { return none }
  statement = parsed.statement_at(at)
  if not parsed.is_in_class(statement) or parsed.is_in_value(at) { return none }
  if parsed.is_in_brackets(at) or parsed.text(at + 1) is not "(" | `{` { return none }
  Function {
    ..named(parsed, at, statement.header_last),
    name: parsed.text(try class_around(parsed, at)),
  }
}

// As in `(a) => a`, `a -> a`, Rust's `|a| a`, Kotlin's `= { a }`, `[&](int a) {` and Dart's
// `(a) {`.
fn lambda(parsed: Outline, at: Int, language: Language) -> Function? {
  (before, word, after) = (parsed.text(at - 1), parsed.text(at), parsed.ends[at] + 1)
  if word != "(" and not parsed.code[at].is_name and word is not "|" | "||" | "[" | `{` {
    return none
  }

  begins_value = before is "=" | "(" | "," | ":" | "return" | "move"
  body = match (language, word) {
    (:rust, "||") if begins_value => at
    (:rust, "|") if begins_value =>
      try items_from(parsed, after, past_commas: true).first_where(item => parsed.text(item) == "|")
    (:kotlin, `{`) if before == "=" => at
    (:cpp | :c, "[") if begins_value and parsed.text(after) is "(" | `{` =>
      try items_from(parsed, after).first_where(item => parsed.text(item) == `{`)
    (:rust | :kotlin, _) | (_, "|" | "||" | "[" | `{`) => return none
    (:dart, "(") if begins_value and parsed.text(after) == `{` => after
    (:dart, "(") if parsed.text(after) == "async" and parsed.text(after + 1) is `{` | "=>" =>
      after + 1
    else => if writes.is_before_arrow(parsed, after - 1) { after } else { return none }
  }

  literal = nameless(parsed, at, body)
  assigned(parsed, literal) else literal
}

// The brace of a function that isn't called by a name, such as an operator or a C# `get`.
fn other_block(parsed: Outline, at: Int, language: Language) -> Function? {
  statement = parsed.statement_at(at)
  if at != statement.header_last or language is :go | :php | :rust { return none }
  if not heads_body(parsed, statement) or parsed.is_in_value(at) { return none }
  words = clauses.items(parsed.ends, statement.lead, at).map(item => parsed.text(item))
  if block_words.has(words[0]) or words.any(word => word is "record" | "object" | "fun") {
    return none
  }

  if language != :kotlin and not words.any(word => word is "(" | "get" | "set") { return none }
  nameless(parsed, if language == :kotlin { at } else { statement.first }, at)
}

// An arrow in the header would make it a lambda's or a branch's.
fn heads_body(parsed: Outline, statement: Statement) -> Bool {
  is_template = statement.role == :container
    and parsed.text(statement.lead) == "template"
    and parsed.text(statement.header_last - 1) == ")"
  (statement.role == :function or is_template)
    and not clauses.items(parsed.ends, statement.lead, statement.header_last)
      .any(item => parsed.code[item].kind == :arrow or parsed.text(item) == "=>")
}

// Whether this name begins an entry of an object, as in `{ size: 1, async load() { … } }`.
fn begins_entry(parsed: Outline, at: Int) -> Bool {
  var first = at
  while parsed.text(first - 1) is "async" | "get" | "set" | "*" { first -= 1 }
  parsed.text(first - 1) is `{` | "," and parsed.openers[at].map(open => parsed.text(open)) == `{`
}

fn nameless(parsed: Outline, start: Int, body: Int) -> Function {
  header_last = if parsed.text(body) != `{` and parsed.text(body + 1) == `{` {
    body + 1
  } else {
    body
  }

  last = if parsed.text(header_last) == `{` {
    parsed.ends[header_last]
  } else {
    parsed.ends[items_from(parsed, body).last() else body]
  }

  Function { first: start, start, header_last, last }
}

fn named(parsed: Outline, at: Int, body: Int) -> Function {
  var function = Function { ..nameless(parsed, at, body), name: parsed.text(at), named_at: at }
  if function.name is "constructor" | "__construct" and class_around(parsed, at) is some(class) {
    function.name = parsed.text(class)
  }

  if parsed.is_in_brackets(at)
      or begins_entry(parsed, at) and parsed.text(function.last + 1) == "," {
    return function
  }

  // Its first brace may not be its body's, as in `func f() interface{} {`.
  statement = parsed.statement_at(at)
  (function.first, function.last) = (statement.first, statement.last)

  // The branches of Kotlin's `fun f() = if (a)` look like statements of their own.
  while parsed.text(body) == "=" and parsed.code.get(function.last + 1) is some(next) {
    is_inside = next.indent > parsed.code[at].indent or next.text is "else" | "catch" | "finally"
    if not is_inside or next.kind is :close(_) { break }
    function.last = parsed.statement_at(function.last + 1).chain_last
  }

  function
}

// The same function under the name that it's assigned to, if there is one.
fn assigned(parsed: Outline, literal: Function) -> Function? {
  sign = literal.start - if parsed.text(literal.start - 1) is "async" | "move" { 2 } else { 1 }
  statement = parsed.statement_at(literal.start)
  var name = sign - 1
  if name < statement.first { return none }
  match parsed.text(sign) {
    ":" if begins_entry(parsed, name) => {}
    // In round brackets it's an argument's label, or a parameter's default.
    "=" | ":=" if parsed.openers[sign].map(open => parsed.text(open)) != "(" => {
      name = typed_name(parsed, statement, sign) else name
    }
    else => return none
  }

  if not parsed.code[name].is_name { return none }
  var function = Function { ..literal, name: parsed.text(name), named_at: name, is_assigned: true }
  is_alone = not parsed.is_in_brackets(name) and parsed.text(name - 1) != ","
  function.first = if is_alone { statement.first } else { name }
  if parsed.text(function.last + 1) == ";" { function.last += 1 }
  function
}

// As `f` is in `val f: (Int) -> Int =` and in Go's `var f func(int) int =`, given the `=`.
fn typed_name(parsed: Outline, statement: Statement, sign: Int) -> Int? {
  before = clauses.items(parsed.ends, statement.first, sign - 1)
  if before.any(item => parsed.text(item) == "=") { return none }
  binder = try before.first_where(item => {
    keywords.binders.has(parsed.keyword(item)) and parsed.text(item + 2) is ":" | "func"
  })

  binder + 1
}

// The items from a token to the end of its statement, or of its part of the brackets that it's in.
fn items_from(parsed: Outline, first: Int, past_commas: Bool = false) -> List<Int> {
  if first >= parsed.code.size { return [] }
  last = parsed.statement_at(first).last
  stops_at_comma = not past_commas and parsed.is_in_brackets(first)
  var found = List<Int>(), at = first
  while at <= last and parsed.code[at].kind is not :close(_) and parsed.text(at) != ";" {
    if stops_at_comma and parsed.text(at) == "," { break }
    found.push(at)
    at = parsed.ends[at] + 1
  }

  found
}

// Passes a list such as `<String, int[]>`, if one begins here.
pub fn after_type_arguments(parsed: Outline, first: Int) -> Int {
  if parsed.text(first) != "<" { return first }
  var depth = 0
  for offset, token in parsed.code[first..] {
    match token.text {
      "<" => depth += 1
      ">" => depth -= 1
      "," | "[" | "]" | "?" | "*" => {}
      else => if token.kind is not :word | :dot { break }
    }

    if depth == 0 { return first + offset + 1 }
  }

  first
}

// The position of the name of the class that a token is in.
pub fn class_around(parsed: Outline, at: Int) -> Int? {
  class = try parsed.statements_around(at).first_where(statement => statement.role == :container)
  word = try clauses.items(parsed.ends, class.first, class.header_last).first_where(item => {
    keywords.containers.has(parsed.text(item)) and parsed.code.get(item + 1)?.is_name == true
  })

  word + 1
}
