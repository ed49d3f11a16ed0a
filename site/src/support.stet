// Gathers the lines that a selection depends on: the headers around it, the cases that fall through
// to it, the lines that set its names, the functions that it calls, and in turn whatever those
// depend on.
import ./bodies { Body }
import ./calls { Call }
import ./chains
import ./functions { Function }
import ./names { Mention, Variable }
import ./program { Lines, Program }
import ./reach { Reach }
import ./selection { Span }
import ./shown { Reason }

pub data Support {
  // The lines that aren't there only for a function's body.
  ordinary: List<Int> = [],
  // The nearest comes first.
  bodies: List<Body> = [],
  // Why each of those lines is there, by its number.
  reasons: Map<Int, Reason> = Map(),
}

pub fn gather(program: Program, span: Span) -> Support {
  selected = program.lines_of(span)
  var search = search_from(program, span)
  var reasons = replace(edit search.found, Map())

  // A field's variable has a search of its own, so that it finds just what a tap on it would.
  if variable_span(program, span) is some(variable) {
    further = search_from(program, variable)
    for line, reason in further.found { _ = reasons.get_or_insert(line, reason) }

    // That search takes the variable's own line as selected, and so doesn't find it. But a chain
    // may have several lines, and a tap on the variable would send that one too.
    _ = reasons.get_or_insert(further.selected.first, :begins_chain)
    search.calls.extend(further.calls)
  }

  reasons.retain((line, _) => not selected.has(line))
  ordinary = reasons.keys()
  called = bodies.gather(program, selected, search.calls, edit reasons)
  Support { ordinary, bodies: called, reasons }
}

// If the selection begins with a field, this is the variable that its chain begins with.
fn variable_span(program: Program, span: Span) -> Span? {
  (field, end) = tokens_in(program, span)
  if field >= end { return none }
  (first, last) = try chains.variable_before(program.outline, field)
  if not program.mentions.any(mention => first <= mention.at <= last) { return none }
  Span { start: program.outline.code[first].start, end: program.outline.code[last].end }
}

// The position of a span's first token, and the one just past its last.
fn tokens_in(program: Program, span: Span) -> (Int, Int) {
  code = program.outline.code
  (
    code.partition_point(token => token.end <= span.start),
    code.partition_point(token => token.start < span.end),
  )
}

fn search_from(program: Program, span: Span) -> Search {
  code = program.outline.code
  selected = program.lines_of(span)
  (first, end) = tokens_in(program, span)

  var search = Search {
    selected,
    end,
    reach: reach.of(program, selected, first, end),
    by_line: program.mentions.group_by(mention => code[mention.at].line),
    calls_by_line: program.calls.group_by(call => code[call.at].line),
  }

  if first < code.size { search.add_headers(program, first) }

  (from, to) = involved(program, selected, first, end)
  for mention in program.mentions {
    if from <= mention.at < to { search.waiting.push_back(mention.variable) }
  }

  for call in program.calls {
    if from <= call.at < to { search.calls.push(call) }
  }

  search.finish(program)
  search
}

// The selected tokens, from one up to another. If none is a name, those on their lines stand in.
fn involved(program: Program, selected: Lines, first: Int, end: Int) -> (Int, Int) {
  if program.mentions.any(mention => first <= mention.at < end) { return (first, end) }
  code = program.outline.code
  (
    code.partition_point(token => token.line < selected.first),
    code.partition_point(token => token.line <= selected.last),
  )
}

type Search {
  selected: Lines,
  // The position just past the selection's tokens.
  end: Int,
  reach: Reach,
  by_line: Map<Int, List<Mention>>,
  calls_by_line: Map<Int, List<Call>>,
  found: Map<Int, Reason> = Map(),
  followed_lines: Set<Int> = Set(),
  // The positions of the writes that were looked at, since many variables may lead to the same one.
  seen_writes: Set<Int> = Set(),
  followed_cases: Set<Int> = Set(),
  // The variables whose writes haven't been looked for yet.
  waiting: Deque<Variable> = Deque(),
  // The calls of the selection and of the lines that were found.
  calls: List<Call> = [],
}

fn Search.finish(edit self, program: Program) {
  writes = program.mentions
    .filter(mention => mention.use != :reads)
    .group_by(mention => mention.variable.name)
  var seen = Set<Variable>(), called = Set<Text>(), calls_done = 0
  loop {
    if @waiting.pop_front() is some(variable) {
      if seen.has(variable) { continue }
      seen.add(variable)
      namesakes = writes.get(variable.name) else continue
      for write in namesakes {
        if variable.may_be(write.variable) { @add_write(program, write) }
      }
    } else {
      call = copy (@calls.get(calls_done) else return)
      calls_done += 1
      if called.has(call.name) { continue }
      called.add(call.name)
      for function in program.glossary.functions_named(call.name) {
        @add_function(program, function)
      }
    }
  }
}

fn Search.add_line(edit self, line: Int, reason: Reason) {
  if @found.has(line) { return }
  @found[line] = reason
  @follow_names(line, reason)
  on_line = @calls_by_line.get(line) else return
  @calls.extend(on_line)
}

fn Search.follow_names(edit self, line: Int, reason: Reason) {
  if @followed_lines.has(line) { return }
  @followed_lines.add(line)
  on_line = @by_line.get(line) else return
  for mention in on_line {
    if mention.use == :declares { continue }

    // A header such as `form.addEventListener(` doesn't depend on every field of the form.
    var variable = mention.variable
    if reason == :header and variable.fields == :all { variable.fields = :no_fields }
    @waiting.push_back(variable)
  }
}

// A write comes with its own headers, or one that's in an `if` would seem to happen every time.
fn Search.add_write(edit self, program: Program, write: Mention) {
  if @seen_writes.has(write.at) { return }
  @seen_writes.add(write.at)
  if not @reach.takes_in(program, write.at) { return }
  if program.glossary.definitions.get(write.at) is some(function) {
    return @add_function(program, function)
  }

  token = program.outline.code[write.at]
  reason: Reason = if write.use == :declares { :declares(token.text) } else { :sets(token.text) }
  is_later = write.at >= @end
  @add_line(token.line, reason)
  for line in shown.written_lines(program, program.outline.statement_at(write.at)) {
    // A statement that the selection is in isn't shown beyond it.
    if is_later or line <= @selected.last {
      @add_line(line, reason)
    } else {
      @follow_names(line, reason)
    }
  }

  @add_headers(program, write.at, is_later: is_later)
}

fn Search.add_function(edit self, program: Program, function: Function) {
  for line in shown.function_header(program, function) {
    if not @selected.has(line) { @add_line(line, :declares(function.name)) }
  }

  // A short statement comes whole as a header, but a body with no braces mustn't come that way.
  code = program.outline.code
  body = (code[function.header_last].line + 1, code[function.last].last_line)
  @add_headers(program, function.first, is_later: function.first >= @end, skipped: body)
}

// The lines from `skipped.0` through `skipped.1` are left out.
fn Search.add_headers(
  edit self,
  program: Program,
  at: Int,
  is_later: Bool = false,
  skipped: (Int, Int)? = none,
) {
  for (line, reason) in shown.headers_around(program, at, edit @followed_cases) {
    if skipped is some((first, last)) and first <= line <= last { continue }
    if line < @selected.first or (is_later and line > @selected.last) { @add_line(line, reason) }
  }

  for (do_line, line) in shown.closing_whiles(program, at) {
    if (is_later or do_line <= @selected.last) and not @selected.has(line) {
      @add_line(line, :header)
    }
  }
}
