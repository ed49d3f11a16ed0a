// Cuts the inside of a block into clauses. A clause is a simple statement, a header with its
// braces, or a header that has none, such as `if (a)` or `case 1:`.
//
// This goes by the look of the code and not by a grammar, so it also works on code that won't
// compile. `ends` is always the answer of `brackets.group_ends`.
import ./keywords
import ./tokens { Token }

// What a clause is the header of, besides any braces of its own.
pub type Headed = nothing | next_statement | until_next_label

// The numbers are the positions of tokens. `lead` is the first that isn't in a label.
pub data Clause { first: Int, lead: Int, last: Int, heads: Headed }

pub fn cut(code: [Token], ends: [Int], from: Int, to: Int) -> List<Clause> {
  var found = List<Clause>(), first = from, lead = after_labels(code, from, to)
  for item in items(ends, from, to) {
    if item < lead { continue }
    is_final = ends[item] >= to
    heads: Headed = if ends_case(code, ends, lead, item) {
      :until_next_label
    } else if is_final or is_tail_of_do(code, found, lead) {
      :nothing
    } else {
      headed_after(code, ends, lead, item)
    }

    if is_final or heads != :nothing or stops_after(code, ends, lead, item) {
      found.push(Clause { first, lead, last: ends[item], heads })
      first = ends[item] + 1
      lead = after_labels(code, first, to)
    }
  }

  found
}

// Passes the label of `outer: for`, or of Kotlin's `outer@ for`.
fn after_labels(code: [Token], first: Int, to: Int) -> Int {
  var at = first
  while at + 2 <= to and code[at].is_name and code[at + 1].text is ":" | "@" { at += 2 }
  if keywords.control.has(text_at(code, at)) { at } else { first }
}

// The positions from `from` through `to`, where a group in brackets counts as just its opener.
pub fn items(ends: [Int], from: Int, to: Int) -> List<Int> {
  var found = List<Int>(), at = from
  while at <= to {
    found.push(at)
    at = ends[at] + 1
  }

  found
}

// It's empty beyond either end of the code.
pub fn text_at(code: [Token], at: Int) -> Str {
  token = code.get(at) else return ""
  token.text
}

// Whether this is a brace around statements, and not around data such as {1, 2}.
pub fn opens_block(code: [Token], ends: [Int], at: Int) -> Bool {
  if code[at].kind != :open(:curly) { return false }
  if items(ends, at + 1, ends[at]).any(item => code[item].text == ";") { return true }
  if text_at(code, ends[at] + 1) == "=" { return false }
  before = text_at(code, at - 1)
  if before == "]" { return ends_bare_header(code, at) }
  if before == ":" { return follows_case(code, at - 1) }
  before is not "=" | "(" | "[" | "," | "?" | "||" | "??" | `{` | "return" | "import"
    and not keywords.binders.has(before)
}

// As the brace does in `if marks[i] > marks[j] {`, but not in `new int[2] {`.
fn ends_bare_header(code: [Token], brace: Int) -> Bool {
  for at, token in reverse code[..brace] {
    if token.last_line < code[at + 1].line and can_end(token) { break }
    if token.text is `{` | "}" | "new" { break }
    if token.text is "if" | "for" | "while" | "switch" | "match" { return code[at + 1].text != "(" }
  }

  false
}

// As the colon does in `case 1: {`, but not in `{ size: 1, default: {`.
fn follows_case(code: [Token], colon: Int) -> Bool {
  if text_at(code, colon - 1) == "default" {
    before = text_at(code, colon - 2)
    return before is not "," | "." and (before != `{` or text_at(code, colon - 3) == ")")
  }

  start = code[..colon].find_last_where(token => token.text is "case" | ";" | ":" | `{` | "}")
  start is some(at) and code[at].text == "case" and at < colon - 1
}

// A case's clause ends with its colon, or with the braces that follow that.
fn ends_case(code: [Token], ends: [Int], lead: Int, item: Int) -> Bool {
  if code[lead].text is not "case" | "default" { return false }
  colon = if code[item].text == `{` { item - 1 } else { item }
  if code[colon].text != ":" or (colon == item and text_at(code, item + 1) == `{`) { return false }

  // The colon of `case 1 -> a ? b : c` is its value's.
  before = items(ends, lead, colon - 1).map(at => code[at].text)
  not (before.any(text => text is "->" | "=>") and before.has("?"))
}

// With no semicolon, the `while (a)` after `do { … }` looks like the header of what follows it.
fn is_tail_of_do(code: [Token], earlier: [Clause], lead: Int) -> Bool {
  previous = earlier.last() else return false
  code[lead].text == "while" and code[previous.lead].text == "do" and previous.heads == :nothing
}

fn headed_after(code: [Token], ends: [Int], lead: Int, item: Int) -> Headed {
  next = code[ends[item] + 1]
  if next.text is `{` | ";" or keywords.assigners.has(next.text) { return :nothing }

  keyword = if code[lead].text == "else" and item > lead { lead + 1 } else { lead }
  is_condition = item == keyword + 1 and code[item].text == "("
  is_before_pattern = next.kind is :open(_) and text_at(code, ends[ends[item] + 1] + 1) == "="
  is_before_body = is_condition and (can_begin(next) or is_before_pattern)
  match code[keyword].text {
    // PHP has a `switch (a):` with no braces.
    "switch" if code[item].text == ":" => :next_statement
    "else" | "do" if item == lead and next.text != "if" => :next_statement
    "if" | "elseif" | "for" | "foreach" | "while" if is_before_body => :next_statement
    else => :nothing
  }
}

fn stops_after(code: [Token], ends: [Int], lead: Int, item: Int) -> Bool {
  last = code[ends[item]]
  next = code[ends[item] + 1]
  is_line_end = next.line > last.last_line
  is_control = keywords.control.has(code[lead].text)
  if last.kind == :markup or next.kind == :markup { return true }
  if last.kind == :html or next.kind == :html { return is_line_end or last.kind != next.kind }
  if value_goes_on(code, ends, lead, item) { return false }

  if opens_block(code, ends, item) {
    // The braces of `case Point { X: 0 }:` are a pattern.
    if code[lead].text == "case" and not is_line_end { return next.text is "case" | "default" }
    if is_control or is_line_end { return true }

    // One word may follow the braces, as in `typedef struct { … } Student;`.
    return next.kind == :word and next.text != "else" and text_at(code, ends[item] + 2) != ";"
  }

  // Go's headers have bare semicolons, as in `for i := 0; i < n; i++ {`.
  if last.text == ";" {
    return is_line_end or not is_control or code[lead + 1].text == "("
  }

  // Some languages need no semicolons, and in the others they get forgotten.
  is_line_end and (can_end(last) or code[lead].text == "#") and can_begin(next)
}

// The items of the value that a clause assigns or returns, given the clause's own items.
pub fn value_in(code: [Token], clause: [Int]) -> List<Int>? {
  lead = code[clause[0]].text
  if keywords.control.has(lead) or lead is "<" | "#" | "template" { return none }
  for index, item in clause {
    token = code[item]
    if keywords.functions.has(token.text) and not token.is_name { break }
    if keywords.assigners.has(token.text) or token.text is ":=" | "return" {
      return clause[index + 1..].list()
    }
  }

  none
}

// A value runs on through its branches, and through a chain of calls that take blocks.
fn value_goes_on(code: [Token], ends: [Int], lead: Int, item: Int) -> Bool {
  last = code[ends[item]]
  next = code[ends[item] + 1]
  is_joint = (next.text is "else" | "catch" | "finally" and last.text != ";")
    or last.text == "else"
    or (last.text == ")" and text_at(code, item - 1) == "if")
    or (last.text == "}" and next.kind == :dot)
  if not is_joint { return false }

  value = value_in(code, items(ends, lead, item)) else return false
  match next.text {
    // Kotlin's `else ->` is the last branch of a `when`.
    "else" => text_at(code, ends[item] + 2) != "->"
      and value.count(at => code[at].text == "if") > value.count(at => code[at].text == "else")
    "catch" | "finally" => value.any(at => code[at].text == "try")
    else => true
  }
}

fn can_end(token: Token) -> Bool {
  token.kind is not :symbol | :dot | :arrow or token.text is "++" | "--" | ">" | "!"
}

fn can_begin(token: Token) -> Bool {
  if token.kind != :word { return token.text is "++" | "--" | "#" | "@" }
  token.text is not "extends" | "implements" | "throws"
}
