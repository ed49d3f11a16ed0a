// Tells, from the tokens around a name, whether it's being declared or given a value.
import ./clauses
import ./dots
import ./keywords
import ./language { Language }
import ./outline { Outline, Statement }
import ./targets { LeftSide }

const after_declared = keywords.set_of(`= ; , ) : [ ( { => in of extends implements struct`)

const changing_methods = keywords.set_of("""
  add addall addrange append clear delete dequeue emplace_back enqueue erase extend fill insert offer
  poll pop pop_back pop_front push push_back push_front push_str put putall remove removeall removeat
  removewhere resize reverse set shift sort splice unshift
  """)

// Kotlin's `f(out to name)` looks like C#'s `f(out string name)`.
const infix_words = keywords.set_of("to until downTo step and or xor as is in of")

// These write to their first argument.
const filling_functions = keywords.set_of("""
  array_pop array_push array_shift fgets fill gets memcpy memset reverse snprintf sort sprintf strcat
  strcpy strncat strncpy swap unset
  """)

// `left` is given if the name is one of several targets.
pub fn declares(outline: Outline, at: Int, left: LeftSide?) -> Bool {
  (before, after) = (outline.keyword(at - 1), outline.text(at + 1))
  statement = outline.statement_at(at)
  lead = outline.text(statement.lead)
  if lead == "import" { return after != "." }
  if dots.is_member(outline.code, at) or marks_argument(outline, at - 1) or brings_in(outline, at) {
    return false
  }

  if (outline.text(at - 2), outline.text(at - 1)) is ("&", "mut") { return false }
  if outline.text(at - 1) == "goto" { return false }
  if before is "let" | "var" | "val" { return true }
  if (outline.text(at - 2), outline.text(at - 1)) is ("#", "define") { return true }
  if before == "for" { return outline.text(left?.assigner else (at + 1)) != "=" }
  if outline.text(at).starts_with("--") { return after == ":" }
  if lead == "foreach" and before == "=>" { return true }
  if after == ":=" or (left is some(side) and declares_all(outline, side)) { return true }
  if begins_type(outline, at) { return false }

  // A branch tests a name, unless a type comes first, as in `case Circle c ->`.
  if ends_test(outline, at) {
    return outline.code[at - 1].is_name and begins_type(outline, at - 1)
  }

  if is_parameter(outline, at) { return true }

  is_in_header = is_in_signature(outline, at)
  if is_in_header and at == statement.first and after == "(" { return true }
  is_last = at == statement.last and not is_result(outline, statement)
  if at == statement.first or not (after_declared.has(after) or is_last) { return false }

  keywords.introduces_name(before) or ends_type(outline, at - 1, is_in_header)
}

// A pattern may be a parameter with a default, as in `function f({ size: n } = {})`.
fn declares_all(outline: Outline, left: LeftSide) -> Bool {
  left.is_declaration or is_parameter(outline, left.first)
}

// This leaves out what a function's body tests before its brace, as in `fun f() = when (day) {`.
fn is_in_signature(outline: Outline, at: Int) -> Bool {
  statement = outline.statement_at(at)
  if statement.role != :function or at >= statement.header_last { return false }
  not outline.openers_around(at).any(open => {
    open > statement.first and outline.keyword(open - 1) is "if" | "when" | "switch"
  })
}

// A block's result ends it with no semicolon. So `{ price * count }` doesn't declare a pointer.
fn is_result(outline: Outline, statement: Statement) -> Bool {
  outline.text(statement.last) != ";"
    and outline.text(statement.last + 1) == "}"
    and outline.statements_around(statement.first).any(around => around.role == :value)
}

// As `size` is in `{ size: 1 }` and `f(size: 1)`.
pub fn is_label(outline: Outline, at: Int) -> Bool {
  outline.text(at + 1) == ":" and outline.text(at - 1) is "(" | `{` | ","
}

// As `Student` does in `Student s`, `Student[] all` and `Student *next`.
fn begins_type(outline: Outline, at: Int) -> Bool {
  next = outline.code[at + 1..].first_where(token => token.text is not "[" | "]" | "*" | "&")
    else return false
  outline.text(at)[0] is 'A'..='Z' and next.is_name and next.line == outline.code[at].line
}

// This includes the names in a pattern, as in `const [a, b] = pair`.
fn is_parameter(outline: Outline, at: Int) -> Bool {
  if is_before_arrow(outline, at) { return true }
  if outline.text(at - 1) is not "(" | "[" | `{` | "," | "..." | "&" { return false }
  if outline.text(at + 1) is "<" | "." | "::" { return false }
  statement = outline.statement_at(at)
  outline.openers_around(at).first_items(2).any(open => {
    before = outline.keyword(open - 1)
    is_list = is_before_arrow(outline, outline.ends[open])
      or keywords.functions.has(before)
      or outline.text(open - 1) == "catch"
      // Dart's callbacks have no keyword or arrow, as in `onChanged: (value) {`.
      or (before is "(" | "," | ":"
        and outline.text(open) == "("
        and outline.text(outline.ends[open] + 1) == `{`)
      or keywords.binders.has(before)
      or is_in_signature(outline, at)
    open > statement.first and is_list
  })
}

// Whether this brings an outer variable into a PHP function, as `global $a;` and `use ($a)` do.
pub fn brings_in(outline: Outline, at: Int) -> Bool {
  if not outline.text(at).starts_with("$") { return false }
  outline.text(outline.statement_at(at).first) == "global"
    or (outline.openers[at] is some(open)
      and outline.text(open - 1) == "use"
      and outline.text(open - 2) == ")")
}

// As in `for (a in all)` and `for ([a, b] of all)`, with no word that declares them.
pub fn is_bare_loop_variable(outline: Outline, at: Int) -> Bool {
  first = if outline.text(at - 2) == "for" { at } else { outline.openers[at] else return false }
  outline.text(first - 2) == "for"
    and outline.text(first - 1) == "("
    and outline.text(outline.ends[first] + 1) is "in" | "of"
}

// Whether a lambda's arrow comes next.
pub fn is_before_arrow(outline: Outline, at: Int) -> Bool {
  outline.code.get(at + 1)?.kind == :arrow and not ends_test(outline, at)
}

// Whether a branch's arrow comes next, as it does after `pass` in `when { score > pass -> … }`.
fn ends_test(outline: Outline, at: Int) -> Bool {
  if outline.code.get(at + 1)?.kind != :arrow and outline.text(at + 1) != "=>" { return false }
  before = outline.text(outline.group_start(at) - 1)
  if keywords.assigners.has(before) or before is "return" | "async" | "->" | "=>" { return false }

  var item = outline.openers[at + 1] else return false
  if outline.text(item) != `{` { return false }
  first = outline.statement_at(item).first
  while item > first and outline.text(item - 1) is not "(" | "[" | `{` | "}" | "=" {
    item = outline.group_start(item - 1)
    if outline.text(item) is "when" | "switch" | "match" { return true }
  }

  false
}

// Whether this token ends a type, such as `Student`, `int[]`, `List<Student>` or `char *`.
fn ends_type(outline: Outline, last: Int, is_in_header: Bool) -> Bool {
  var at = last
  while outline.text(at) is "*" | "&" | "?" { at -= 1 }
  token = outline.code.get(at) else return false
  if token.text == "]" { return outline.text(at - 1) == "[" }
  if token.text == ">" { return ends_type_arguments(outline, at) }

  // As in `struct node { … } *head;`.
  statement = outline.statement_at(at)
  if token.text == "}" { return at < last and statement.role == :container }

  // `match` is a name in JavaScript, which a few lines of Rust may be taken for.
  if not token.is_name or token.text == "match" { return keywords.types.has(token.text) }

  // Anywhere else, `a * b` multiplies.
  var first = at
  while outline.text(first - 1) == "::" { first -= 2 }
  at == last
    or is_in_header
    or (first == statement.first and not is_result(outline, statement))
    or outline.text(first - 1) is "struct" | "union" | "enum" | "const" | "static" | "extern"
}

fn ends_type_arguments(outline: Outline, at: Int) -> Bool {
  stop = outline.code[..at].find_last_where(token => {
    token.kind is not :word | :dot and token.text is not "," | ">" | "[" | "]" | "?"
  }) else return false

  if outline.text(stop) != "<" { return false }

  // A >> closes two lists, and `i < n >> bits` has opened only one.
  outline.text(at - 1) != ">"
    or outline.code[..stop].last_where(
      token => token.text is "<" | ";" | "=" | "&&" | "||" | `{`
    )?.text == "<"
}

// Whether the name, or a part of what it names, gets a new value here.
pub fn assigns(outline: Outline, at: Int, language: Language) -> Bool {
  // `a.value = 1` is a write to a, and says nothing about `b.value`.
  if dots.is_member(outline.code, at) and not keywords.selves.has(outline.text(at - 2)) {
    return false
  }

  // In `let n: i32 = 1` it's a type, which would tie together all the variables that have it.
  if outline.text(at - 1) == ":" and outline.text(at + 1) == "=" {
    if language is :kotlin | :rust or keywords.binders.has(outline.keyword(at - 3)) { return false }
  }

  var next = if targets.is_pointer_in_brackets(outline, at) { at + 2 } else { at + 1 }
  while after_part(outline, next) is some(further) { next = further }

  is_assigner = keywords.assigners.has(outline.text(next)) or outline.text(next) is "++" | "--"
  if is_assigner and outline.owners[next] == outline.owners[at] { return true }
  is_method_call = next > at + 1 and outline.text(next) == "("
  if is_method_call and outline.text(next - 1) != "begin" {
    return changing_methods.has(outline.text(next - 1).lower_ascii())
  }

  first = if dots.is_member(outline.code, at) { at - 2 } else { at }
  if marks_argument(outline, first - 1) { return outline.text(next) is "," | ")" | ";" }
  first > outline.statement_at(at).first and is_filled(outline, first, language)
}

// Passes a step to a part of a value, such as `[i]`, `.mark`, `.at(i)` or the `!` of `row!.mark`.
fn after_part(outline: Outline, at: Int) -> Int? {
  if outline.text(at) == "[" { return outline.ends[at] + 1 }
  if outline.text(at) == "!" and (outline.text(at + 1) is "!" | "." | "[") { return at + 1 }
  if not dots.is_member(outline.code, at + 1) { return none }
  is_index = (outline.text(at + 1), outline.text(at + 2)) is ("at" | "get", "(")
  if is_index { outline.ends[at + 2] + 1 } else { at + 2 }
}

// Whether this is an `out` or a `ref` that begins an argument, and not a parameter or a pattern.
fn marks_argument(outline: Outline, at: Int) -> Bool {
  if (outline.text(at - 1), outline.text(at)) is not ("(" | "," | ":", "out" | "ref") {
    return false
  }

  first = outline.statement_at(at).first
  not is_in_signature(outline, at) and not outline.openers_around(at).any(open => {
    is_prototype =
      open - 2 >= first and outline.code[open - 1].is_name and ends_type(outline, open - 2, false)
    is_prototype or (open >= first and outline.text(outline.ends[open] + 1) is "=>" | "=")
  })
}

// Whether a name that's declared here is an argument, as in `f(out int age)`.
pub fn is_declared_by_out(outline: Outline, at: Int) -> Bool {
  var depth = 0
  for before in reverse outline.statement_at(at).first..at {
    if outline.code[before].kind is :word | :dot and outline.text(before) != "out" { continue }
    match outline.text(before) {
      "out" =>
        return marks_argument(outline, before) and not infix_words.has(outline.text(before + 1))
      ">" | "]" => depth += 1
      "<" | "[" => depth -= 1
      "?" => {}
      "," if depth > 0 => {}
      else => break
    }
  }

  false
}

// As in `++n`, `f(&n)`, `f(&mut n)`, `cin >> n` and `gets(name)`, given the target's first token.
fn is_filled(outline: Outline, first: Int, language: Language) -> Bool {
  match (outline.text(first - 2), outline.text(first - 1)) {
    (_, "++" | "--") | ("(" | ",", "&") => true
    (">", ">") => language == :cpp
    ("&", "mut") => outline.text(first - 3) is "(" | "," | "=" | "in"
    (_, "(" | ",") => is_filled_argument(outline, first)
    else => outline.keyword(first - 1) == "delete"
  }
}

fn is_filled_argument(outline: Outline, first: Int) -> Bool {
  open = outline.openers[first] else return false
  function = outline.text(open - 1)
  if not filling_functions.has(function)
      and function is not "scanf" | "fscanf" | "sscanf" | "getline" {
    return false
  }

  commas =
    clauses.items(outline.ends, open + 1, outline.ends[open]).filter(at => outline.text(at) == ",")
  place = commas.count(comma => comma < first)

  // `cin.getline(line, 20)` and `marks.fill(mark)` aren't like `std::fill` and `Arrays.fill`.
  is_method = outline.text(open - 2) == "." and outline.text(open - 3).bytes is not ['A'..='Z', ..]
  match function {
    "scanf" => place >= 1
    "fscanf" | "sscanf" => place >= 2
    "getline" => place == if is_method { 0 } else { 1 }
    "swap" if commas.size == 1 => true
    else => place == 0 and not is_method
  }
}
