// Tells, from the tokens around a name, whether it's being declared or given a value.
import ./clauses
import ./keywords
import ./language { Language }
import ./outline { Outline, Statement }
import ./targets { LeftSide }

const after_declared = keywords.set_of(`= ; , ) : [ ( { => in of extends implements struct`)

const changing_methods = keywords.set_of("""
  add addall addrange append clear delete dequeue emplace_back enqueue erase extend fill insert offer
  poll pop pop_back pop_front push push_back push_front push_str put putall remove removeall removeat
  removewhere resize reverse set shift sort splice unshift
  """)

// Kotlin's `f(out to name)` looks like C#'s `f(out string name)`.
const infix_words = keywords.set_of("to until downTo step and or xor as is in of")

// These write to their first argument.
const filling_functions = keywords.set_of("""
  array_pop array_push array_shift fgets fill gets memcpy memset reverse snprintf sort sprintf strcat
  strcpy strncat strncpy swap unset
  """)

// `left` is given if the name is one of several targets.
pub fn declares(parsed: Outline, at: Int, left: LeftSide?) -> Bool {
  (before, after) = (parsed.keyword(at - 1), parsed.text(at + 1))
  statement = parsed.statement_at(at)
  lead = parsed.text(statement.lead)
  if lead == "import" { return after != "." }
  if is_member(parsed, at) or marks_argument(parsed, at - 1) or brings_in(parsed, at) {
    return false
  }

  if (parsed.text(at - 2), parsed.text(at - 1)) is ("&", "mut") { return false }
  if parsed.text(at - 1) == "goto" { return false }
  if before is "let" | "var" | "val" { return true }
  if (parsed.text(at - 2), parsed.text(at - 1)) is ("#", "define") { return true }
  if before == "for" { return parsed.text(left?.assigner else (at + 1)) != "=" }
  if parsed.text(at).starts_with("--") { return after == ":" }
  if lead == "foreach" and before == "=>" { return true }
  if after == ":=" or (left is some(side) and declares_all(parsed, side)) { return true }
  if begins_type(parsed, at) { return false }

  // A branch tests a name, unless a type comes first, as in `case Circle c ->`.
  if ends_test(parsed, at) {
    return parsed.code[at - 1].is_name and begins_type(parsed, at - 1)
  }

  if is_parameter(parsed, at) { return true }

  is_in_header = is_in_signature(parsed, at)
  if is_in_header and at == statement.first and after == "(" { return true }
  is_last = at == statement.last and not is_result(parsed, statement)
  if at == statement.first or not (after_declared.has(after) or is_last) { return false }

  keywords.introduces_name(before) or ends_type(parsed, at - 1, is_in_header)
}

// A pattern may be a parameter with a default, as in `function f({ size: n } = {})`.
fn declares_all(parsed: Outline, left: LeftSide) -> Bool {
  left.is_declaration or is_parameter(parsed, left.first)
}

// This leaves out what a function's body tests before its brace, as in `fun f() = when (day) {`.
fn is_in_signature(parsed: Outline, at: Int) -> Bool {
  statement = parsed.statement_at(at)
  if statement.role != :function or at >= statement.header_last { return false }
  not parsed.openers_around(at).any(open => {
    open > statement.first and parsed.keyword(open - 1) is "if" | "when" | "switch"
  })
}

// A block's result ends it with no semicolon. So `{ price * count }` doesn't declare a pointer.
fn is_result(parsed: Outline, statement: Statement) -> Bool {
  parsed.text(statement.last) != ";"
    and parsed.text(statement.last + 1) == "}"
    and parsed.statements_around(statement.first).any(around => around.role == :value)
}

pub fn is_member(parsed: Outline, at: Int) -> Bool { parsed.code.get(at - 1)?.kind == :dot }

// As `size` is in `{ size: 1 }` and `f(size: 1)`.
pub fn is_label(parsed: Outline, at: Int) -> Bool {
  parsed.text(at + 1) == ":" and parsed.text(at - 1) is "(" | `{` | ","
}

// As `Student` does in `Student s`, `Student[] all` and `Student *next`.
fn begins_type(parsed: Outline, at: Int) -> Bool {
  next = parsed.code[at + 1..].first_where(token => token.text is not "[" | "]" | "*" | "&")
    else return false
  parsed.text(at)[0] is 'A'..='Z' and next.is_name and next.line == parsed.code[at].line
}

// This includes the names in a pattern, as in `const [a, b] = pair`.
fn is_parameter(parsed: Outline, at: Int) -> Bool {
  if is_before_arrow(parsed, at) { return true }
  if parsed.text(at - 1) is not "(" | "[" | `{` | "," | "..." | "&" { return false }
  if parsed.text(at + 1) is "<" | "." | "::" { return false }
  statement = parsed.statement_at(at)
  parsed.openers_around(at).first_items(2).any(open => {
    before = parsed.keyword(open - 1)
    is_list = is_before_arrow(parsed, parsed.ends[open])
      or keywords.functions.has(before)
      or parsed.text(open - 1) == "catch"
      // Dart's callbacks have no keyword or arrow, as in `onChanged: (value) {`.
      or (before is "(" | "," | ":"
        and parsed.text(open) == "("
        and parsed.text(parsed.ends[open] + 1) == `{`)
      or keywords.binders.has(before)
      or is_in_signature(parsed, at)
    open > statement.first and is_list
  })
}

// Whether this brings an outer variable into a PHP function, as `global $a;` and `use ($a)` do.
pub fn brings_in(parsed: Outline, at: Int) -> Bool {
  if not parsed.text(at).starts_with("$") { return false }
  parsed.text(parsed.statement_at(at).first) == "global"
    or (parsed.openers[at] is some(open)
      and parsed.text(open - 1) == "use"
      and parsed.text(open - 2) == ")")
}

// As in `for (a in all)` and `for ([a, b] of all)`, with no word that declares them.
pub fn is_bare_loop_variable(parsed: Outline, at: Int) -> Bool {
  first = if parsed.text(at - 2) == "for" { at } else { parsed.openers[at] else return false }
  parsed.text(first - 2) == "for"
    and parsed.text(first - 1) == "("
    and parsed.text(parsed.ends[first] + 1) is "in" | "of"
}

// Whether a lambda's arrow comes next.
pub fn is_before_arrow(parsed: Outline, at: Int) -> Bool {
  parsed.code.get(at + 1)?.kind == :arrow and not ends_test(parsed, at)
}

// Whether a branch's arrow comes next, as it does after `pass` in `when { score > pass -> … }`.
fn ends_test(parsed: Outline, at: Int) -> Bool {
  if parsed.code.get(at + 1)?.kind != :arrow and parsed.text(at + 1) != "=>" { return false }
  before = parsed.text(parsed.group_start(at) - 1)
  if keywords.assigners.has(before) or before is "return" | "async" | "->" | "=>" { return false }

  var item = parsed.openers[at + 1] else return false
  if parsed.text(item) != `{` { return false }
  first = parsed.statement_at(item).first
  while item > first and parsed.text(item - 1) is not "(" | "[" | `{` | "}" | "=" {
    item = parsed.group_start(item - 1)
    if parsed.text(item) is "when" | "switch" | "match" { return true }
  }

  false
}

// Whether this token ends a type, such as `Student`, `int[]`, `List<Student>` or `char *`.
fn ends_type(parsed: Outline, last: Int, is_in_header: Bool) -> Bool {
  var at = last
  while parsed.text(at) is "*" | "&" | "?" { at -= 1 }
  token = parsed.code.get(at) else return false
  if token.text == "]" { return parsed.text(at - 1) == "[" }
  if token.text == ">" { return ends_type_arguments(parsed, at) }

  // As in `struct node { … } *head;`.
  statement = parsed.statement_at(at)
  if token.text == "}" { return at < last and statement.role == :container }

  // `match` is a name in JavaScript, which a few lines of Rust may be taken for.
  if not token.is_name or token.text == "match" { return keywords.types.has(token.text) }

  // Anywhere else, `a * b` multiplies.
  var first = at
  while parsed.text(first - 1) == "::" { first -= 2 }
  at == last
    or is_in_header
    or (first == statement.first and not is_result(parsed, statement))
    or parsed.text(first - 1) is "struct" | "union" | "enum" | "const" | "static" | "extern"
}

fn ends_type_arguments(parsed: Outline, at: Int) -> Bool {
  stop = parsed.code[..at].find_last_where(token => {
    token.kind is not :word | :dot and token.text is not "," | ">" | "[" | "]" | "?"
  }) else return false

  if parsed.text(stop) != "<" { return false }

  // A >> closes two lists, and `i < n >> bits` has opened only one.
  parsed.text(at - 1) != ">"
    or parsed.code[..stop].last_where(
      token => token.text is "<" | ";" | "=" | "&&" | "||" | `{`
    )?.text == "<"
}

// Whether the name, or a part of what it names, gets a new value here.
pub fn assigns(parsed: Outline, at: Int, language: Language) -> Bool {
  // `a.value = 1` is a write to a, and says nothing about `b.value`.
  if is_member(parsed, at) and not keywords.selves.has(parsed.text(at - 2)) { return false }

  // In `let n: i32 = 1` it's a type, which would tie together all the variables that have it.
  if parsed.text(at - 1) == ":" and parsed.text(at + 1) == "=" {
    if language is :kotlin | :rust or keywords.binders.has(parsed.keyword(at - 3)) { return false }
  }

  var next = if targets.is_pointer_in_brackets(parsed, at) { at + 2 } else { at + 1 }
  while after_part(parsed, next) is some(further) { next = further }

  is_assigner = keywords.assigners.has(parsed.text(next)) or parsed.text(next) is "++" | "--"
  if is_assigner and parsed.owners[next] == parsed.owners[at] { return true }
  is_method_call = next > at + 1 and parsed.text(next) == "("
  if is_method_call and parsed.text(next - 1) != "begin" {
    return changing_methods.has(parsed.text(next - 1).lower_ascii())
  }

  first = if is_member(parsed, at) { at - 2 } else { at }
  if marks_argument(parsed, first - 1) { return parsed.text(next) is "," | ")" | ";" }
  first > parsed.statement_at(at).first and is_filled(parsed, first, language)
}

// Passes a step to a part of a value, such as `[i]`, `.mark`, `.at(i)` or the `!` of `row!.mark`.
fn after_part(parsed: Outline, at: Int) -> Int? {
  if parsed.text(at) == "[" { return parsed.ends[at] + 1 }
  if parsed.text(at) == "!" and (parsed.text(at + 1) is "!" | "." | "[") { return at + 1 }
  if not is_member(parsed, at + 1) { return none }
  is_index = (parsed.text(at + 1), parsed.text(at + 2)) is ("at" | "get", "(")
  if is_index { parsed.ends[at + 2] + 1 } else { at + 2 }
}

// Whether this is an `out` or a `ref` that begins an argument, and not a parameter or a pattern.
fn marks_argument(parsed: Outline, at: Int) -> Bool {
  if (parsed.text(at - 1), parsed.text(at)) is not ("(" | "," | ":", "out" | "ref") { return false }
  first = parsed.statement_at(at).first
  not is_in_signature(parsed, at) and not parsed.openers_around(at).any(open => {
    is_prototype =
      open - 2 >= first and parsed.code[open - 1].is_name and ends_type(parsed, open - 2, false)
    is_prototype or (open >= first and parsed.text(parsed.ends[open] + 1) is "=>" | "=")
  })
}

// Whether a name that's declared here is an argument, as in `f(out int age)`.
pub fn is_declared_by_out(parsed: Outline, at: Int) -> Bool {
  var depth = 0
  for before in reverse parsed.statement_at(at).first..at {
    if parsed.code[before].kind is :word | :dot and parsed.text(before) != "out" { continue }
    match parsed.text(before) {
      "out" =>
        return marks_argument(parsed, before) and not infix_words.has(parsed.text(before + 1))
      ">" | "]" => depth += 1
      "<" | "[" => depth -= 1
      "?" => {}
      "," if depth > 0 => {}
      else => break
    }
  }

  false
}

// As in `++n`, `f(&n)`, `f(&mut n)`, `cin >> n` and `gets(name)`, given the target's first token.
fn is_filled(parsed: Outline, first: Int, language: Language) -> Bool {
  match (parsed.text(first - 2), parsed.text(first - 1)) {
    (_, "++" | "--") | ("(" | ",", "&") => true
    (">", ">") => language == :cpp
    ("&", "mut") => parsed.text(first - 3) is "(" | "," | "=" | "in"
    (_, "(" | ",") => is_filled_argument(parsed, first)
    else => parsed.keyword(first - 1) == "delete"
  }
}

fn is_filled_argument(parsed: Outline, first: Int) -> Bool {
  open = parsed.openers[first] else return false
  function = parsed.text(open - 1)
  if not filling_functions.has(function)
      and function is not "scanf" | "fscanf" | "sscanf" | "getline" {
    return false
  }

  commas =
    clauses.items(parsed.ends, open + 1, parsed.ends[open]).filter(at => parsed.text(at) == ",")
  place = commas.count(comma => comma < first)

  // `cin.getline(line, 20)` and `marks.fill(mark)` aren't like `std::fill` and `Arrays.fill`.
  is_method = parsed.text(open - 2) == "." and parsed.text(open - 3).bytes is not ['A'..='Z', ..]
  match function {
    "scanf" => place >= 1
    "fscanf" | "sscanf" => place >= 2
    "getline" => place == if is_method { 0 } else { 1 }
    "swap" if commas.size == 1 => true
    else => place == 0 and not is_method
  }
}
