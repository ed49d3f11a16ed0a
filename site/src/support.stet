// Gathers the earlier lines that a selection depends on: the headers around it, the cases that fall
// through to it, the lines that set its names, and in turn whatever those depend on.
import ./cases
import ./names { Mention, Variable }
import ./outline { Statement }
import ./program { Lines, Program }
import ./selection { Span }

pub type Reason = header | falls_through | declares(Text) | sets(Text)

// A statement that's longer than this, such as a table of data, is shown by its first line.
const max_statement_lines = 5

// The supporting lines, by their numbers.
pub fn gather(parsed: Program, span: Span) -> Map<Int, Reason> {
  code = parsed.outline.code
  selected = parsed.lines_of(span)
  first = code.partition_point(token => token.end <= span.start)
  end = code.partition_point(token => token.start < span.end)

  var search = Search {
    selected,
    by_line: parsed.mentions.group_by(mention => code[mention.at].line),
  }

  if first < code.size { search.add_headers(parsed, first) }
  for mention in involved(parsed, selected, first, end) {
    search.waiting.push_back(mention.variable)
  }

  writes = parsed.mentions
    .filter(mention => mention.use != :reads and mention.at < end)
    .group_by(mention => mention.variable.name)
  var seen = Set<Variable>()
  while search.waiting.pop_front() is some(variable) {
    if seen.has(variable) { continue }
    seen.add(variable)
    namesakes = writes.get(variable.name) else continue
    for write in namesakes {
      if variable.may_be(write.variable) { search.add_write(parsed, write) }
    }
  }

  var found = take search.found
  found.retain((line, _) => line < selected.first)
  found
}

// The names among the selected tokens. If there are none, the names on their lines stand in.
fn involved(parsed: Program, selected: Lines, first: Int, end: Int) -> List<Mention> {
  inside = parsed.mentions.filter(mention => first <= mention.at < end)
  if not inside.is_empty() { return inside }
  parsed.mentions.filter(mention => selected.has(parsed.outline.code[mention.at].line))
}

type Search {
  selected: Lines,
  by_line: Map<Int, List<Mention>>,
  found: Map<Int, Reason> = Map(),
  // The positions of the writes that were added, since many variables may lead to the same one.
  added_writes: Set<Int> = Set(),
  // The first tokens of the cases that were followed upward, since many may lead to the same one.
  followed_cases: Set<Int> = Set(),
  // The variables whose writes haven't been looked for yet.
  waiting: Deque<Variable> = Deque(),
}

fn Search.add_line(edit self, line: Int, reason: Reason) {
  if @found.has(line) { return }
  @found[line] = reason
  on_line = @by_line.get(line) else return
  for mention in on_line {
    if mention.use == :declares { continue }

    // A header such as `form.addEventListener(` doesn't depend on every field of the form.
    var variable = mention.variable
    if reason == :header and variable.fields == :all { variable.fields = :no_fields }
    @waiting.push_back(variable)
  }
}

// A write comes with its own headers, or one that's in an `if` would seem to happen every time.
fn Search.add_write(edit self, parsed: Program, write: Mention) {
  if @added_writes.has(write.at) { return }
  @added_writes.add(write.at)
  token = parsed.outline.code[write.at]
  reason: Reason = if write.use == :declares { :declares(token.text) } else { :sets(token.text) }
  @add_line(token.line, reason)
  for line in written_lines(parsed, parsed.outline.statement_at(write.at)) {
    @add_line(line, reason)
  }

  @add_headers(parsed, write.at)
}

fn Search.add_headers(edit self, parsed: Program, at: Int) {
  around = parsed.outline
  statements = around.statements_around(at)
  @add_earlier(statements.flat_map(statement => header_lines(parsed, statement)), :header)
  @add_earlier(around.openers_around(at).map(open => around.code[open].line), :header)
  for statement in statements { @add_cases_above(parsed, statement) }
}

fn Search.add_cases_above(edit self, parsed: Program, statement: Statement) {
  var below = statement
  while below.is_case and not @followed_cases.has(below.first) {
    @followed_cases.add(below.first)
    fall = cases.falling_into(parsed.outline, below, parsed.language) else return
    if fall.ending is some(ending) {
      @add_earlier(shown_lines(parsed, ending.first, ending.chain_last), :falls_through)
    }

    @add_earlier(header_lines(parsed, fall.case), :header)
    below = fall.case
  }
}

fn Search.add_earlier(edit self, lines: [Int], reason: Reason) {
  for line in lines {
    if line < @selected.first { @add_line(line, reason) }
  }
}

// A value's block is part of the write. Any other block, such as a function's, is left out.
fn written_lines(parsed: Program, statement: Statement) -> List<Int> {
  if statement.role != :value { return header_lines(parsed, statement) }
  lines_if_few(parsed, statement.first, statement.last) else header_lines(parsed, statement)
}

fn header_lines(parsed: Program, statement: Statement) -> List<Int> {
  shown_lines(parsed, statement.first, statement.header_last)
}

fn shown_lines(parsed: Program, from: Int, to: Int) -> List<Int> {
  lines_if_few(parsed, from, to) else [parsed.outline.code[from].line]
}

// The lines from one token through another, unless they're too many to show.
fn lines_if_few(parsed: Program, from: Int, to: Int) -> List<Int>? {
  first = parsed.outline.code[from].line
  count = parsed.outline.code[to].last_line - first + 1
  if count > max_statement_lines { none } else { List.filled_by(count, offset => first + offset) }
}
