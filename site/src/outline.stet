// The structure of a program: its brackets, its statements, and which of them holds which.
import ./brackets { Pair }
import ./clauses { Clause }
import ./keywords
import ./tokens { Token }

// A container is a class or the like. A value's block is part of what's assigned or returned, as in
// `val grade = when {`. Any other header that isn't control counts as a function's.
pub type Role = simple | control | value | function | container

// All but `parent` are positions in the outline's `code`.
pub data Statement {
  role: Role,
  first: Int,
  // The first token after any label.
  lead: Int,
  // The header ends here. A simple statement is all header.
  header_last: Int,
  last: Int,
  // This takes in any `else`, `catch` or `finally` that follows.
  chain_last: Int,
  // Whether it's a `case` or a `default` with a colon, which holds all that's before the next one.
  is_case: Bool,
  // The statement that it's in. An `else` counts as being in its `if`.
  parent: Int? = none,
}

pub data Outline {
  comments: List<Token>,
  // Every token but the comments.
  code: List<Token>,
  pairs: List<Pair>,
  statements: List<Statement>,
  // These have an entry for each token of `code`: where its group ends, the innermost bracket
  // that's open around it, and the innermost statement that it's in.
  ends: List<Int>,
  openers: List<Int?>,
  owners: List<Int>,
}

pub fn Outline.new(all: [Token]) -> Outline {
  claim every token in all {
    if token.kind == :comment { result.comments.has(token) } else { result.code.has(token) }
  }

  claim if tokens.are_in_order(all) { tokens.are_in_order(result.code) }

  comments = all.filter(token => token.kind == :comment)
  code = all.filter(token => token.kind != :comment)
  (pairs, ends) = find_groups(code)

  // What's inside comes later, and so writes over what's around it.
  var openers: List<Int?> = List.filled(code.size, none)
  for at, end in ends { openers[at + 1..end + 1].fill(Int(at)) }

  var statements = find_statements(code, pairs, ends)
  var owners: List<Int?> = List.filled(code.size, none)
  for index, edit statement in statements {
    statement.parent = owners[statement.first]
    owners[statement.first..statement.chain_last + 1].fill(Int(index))
  }

  Outline {
    comments,
    code,
    pairs,
    statements,
    ends,
    openers,
    owners: owners.map(owner => owner else panic("every token is in a statement")),
  }
}

// A web page's style is a run by itself, so that no pair or statement runs into it or out of it.
fn runs_of(code: [Token]) -> List<[Token]> { code.chunks_by(token => token.is_in_style) }

// The pairs of brackets, and where each token's group ends.
fn find_groups(code: [Token]) -> (List<Pair>, List<Int>) {
  var pairs = List<Pair>(), ends = List<Int>()
  for run in runs_of(code) {
    (start, found) = (ends.size, brackets.pair_up(run))
    pairs.append(found.map(it => Pair { ..it, open: start + it.open, close: start + it.close }))
    ends.append(brackets.group_ends(run, found).map(end => start + end))
  }

  (pairs, ends)
}

pub fn Outline.text(self, at: Int) -> Str { clauses.text_at(@code, at) }

// It's empty for a name, even one that's a keyword in some other language.
pub fn Outline.keyword(self, at: Int) -> Str {
  if @code.get(at)?.is_name == true { "" } else { @text(at) }
}

pub fn Outline.begins_line(self, at: Int) -> Bool {
  at == 0 or @code[at - 1].last_line < @code[at].line
}

pub fn Outline.statement_at(self, at: Int) -> Statement { @statements[@owners[at]] }

pub fn Outline.is_in_class(self, statement: Statement) -> Bool {
  statement.parent is some(index) and @statements[index].role == :container
}

pub fn Outline.is_loop(self, statement: Statement) -> Bool {
  // Rust's label has an apostrophe, and its `loop` may be a value.
  lead = statement.lead + if @text(statement.lead) == "'" { 3 } else { 0 }
  @text(lead) is "for" | "foreach" | "while" | "do"
    or (@text(statement.header_last - 1), @text(statement.header_last)) is ("loop", `{`)
}

// Whether a token is inside brackets that its own statement opened.
pub fn Outline.is_in_brackets(self, at: Int) -> Bool {
  @openers[at] != @openers[@statement_at(at).first]
}

// Whether a token comes after its statement's `=` or `return`.
pub fn Outline.is_in_value(self, at: Int) -> Bool {
  lead = @statement_at(at).lead
  lead < at and clauses.value_in(@code, clauses.items(@ends, lead, at)) is not none
}

// The opener that this token closes, or else the token itself.
pub fn Outline.group_start(self, at: Int) -> Int {
  if @openers[at] is some(open) and @ends[open] == at { open } else { at }
}

// Passes a list such as `<String, int[]>`, if one begins here.
pub fn Outline.after_type_arguments(self, first: Int) -> Int {
  if @text(first) != "<" { return first }
  var depth = 0
  for offset, token in @code[first..] {
    match token.text {
      "<" => depth += 1
      ">" => depth -= 1
      "," | "[" | "]" | "?" | "*" => {}
      else => if token.kind is not :word | :dot { break }
    }

    if depth == 0 { return first + offset + 1 }
  }

  first
}

// The statements that a token is in, from the inside out.
pub fn Outline.statements_around(self, at: Int) -> List<Statement> {
  var found = List<Statement>()
  var next: Int? = @owners[at]
  while next is some(index) {
    found.push(@statements[index])
    next = @statements[index].parent
  }

  found
}

// The brackets that are open around a token, from the inside out.
pub fn Outline.openers_around(self, at: Int) -> List<Int> {
  var found = List<Int>(), inner = at
  while @openers[inner] is some(open) {
    found.push(open)
    inner = open
  }

  found
}

fn find_statements(code: [Token], pairs: [Pair], ends: [Int]) -> List<Statement> {
  closed = Set.of(pairs.map(pair => pair.open))
  var found = List<Statement>(), start = 0
  for run in runs_of(code) {
    found.append(join(code, ends, clauses.cut(code, ends, start, start + run.size - 1)))
    start += run.size
  }

  for open, end in ends {
    if not clauses.opens_block(code, ends, open) { continue }
    last_inside = if closed.has(open) { end - 1 } else { end }
    found.append(join(code, ends, clauses.cut(code, ends, open + 1, last_inside)))
  }

  found.sorted_by(statement => statement.first)
}

// Makes a statement of each of one block's clauses, along with the later ones that it heads.
fn join(code: [Token], ends: [Int], parts: [Clause]) -> List<Statement> {
  // For each clause, the clause that ends its statement, and the one that ends its chain.
  var lasts = List.filled(parts.size, 0), chain_lasts = List.filled(parts.size, 0)
  var next_label: Int = parts.size
  for at, part in reverse parts {
    lasts[at] = match part.heads {
      :nothing => at
      :next_statement => chain_lasts[at + 1]
      :until_next_label => replace(edit next_label, at) - 1
    }

    next = lasts[at] + 1
    goes_on = next < parts.size and is_sequel(code, part, parts[next])
    chain_lasts[at] = if goes_on { chain_lasts[next] } else { lasts[at] }
  }

  List.filled_by(parts.size, at => {
    part = parts[at]
    header = clauses.items(ends, part.lead, part.last)
    brace = header.find_where(item => clauses.opens_block(code, ends, item))
    Statement {
      role: role_of(code, header, brace),
      first: part.first,
      lead: part.lead,
      header_last: brace.map(index => header[index]) else part.last,
      last: parts[lasts[at]].last,
      chain_last: parts[chain_lasts[at]].last,
      is_case: part.heads == :until_next_label,
    }
  })
}

fn is_sequel(code: [Token], before: Clause, after: Clause) -> Bool {
  next = code[after.first].text
  match code[before.lead].text {
    "if" | "elseif" => next is "else" | "elseif"
    "else" => code[before.lead + 1].text == "if" and next is "else" | "elseif"
    "try" | "catch" => next is "catch" | "finally"
    "do" => next == "while"
    else => false
  }
}

fn role_of(code: [Token], items: [Int], brace: Int?) -> Role {
  lead = code[items[0]].text
  if keywords.control.has(lead) or lead == "default" { return :control }
  header = items[..brace else return :simple]
  if header.is_empty() or lead is "when" | "match" | "loop" | "using" { return :control }

  // In C, `struct Node *make() {` heads a function.
  has_parameters = header.any(at => code[at].text == "(")
  is_container = header.any(at => {
    code[at].text == "class" or (keywords.containers.has(code[at].text) and not has_parameters)
  })

  if is_container { return :container }
  value = clauses.value_in(code, header) else return :function

  // Braces alone are a block in Rust, where a semicolon follows, and a lambda in Kotlin.
  is_lambda = value.is_empty() and code[items[items.size - 1]].text != ";"
  if is_lambda or begins_function(value.map(at => code[at])) { :function } else { :value }
}

// Whether a value is a function, given its items before the brace.
fn begins_function(value: [Token]) -> Bool {
  match value.map(token => token.text) {
    ["|" | "||", ..] | ["move", "|" | "||", ..] | ["delegate"] | ["delegate" | "[", "(", ..] => true
    ["(" | "["] | ["(", "async" | "const" | "noexcept", ..] => true
    else => value.any(token => {
      token.kind == :arrow
        or token.text == "=>"
        or (keywords.functions.has(token.text) and not token.is_name)
    })
  }
}
