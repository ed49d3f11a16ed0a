// A pasted program, and all that's worked out from it before anything is selected.
import json { Json }
import ./bracket_lines
import ./brackets
import ./calls { Call }
import ./functions { Function }
import ./glossary { Glossary }
import ./language { Language }
import ./names { Mention }
import ./outline { Outline }
import ./passing
import ./selection { Span }
import ./tokens { Token }

pub data Lines { first: Int, last: Int } where first <= last
Lines is Json

pub fn Lines.has(self, line: Int) -> Bool { @first <= line <= @last }

// It's 0 for one of these lines, and 1 for a line next to them.
pub fn Lines.distance_to(self, line: Int) -> Int {
  if line < @first { @first - line } else { max(line - @last, 0) }
}

pub fn Lines.label(self) -> Text {
  if @first == @last { "line {@first}" } else { "lines {@first}-{@last}" }
}

pub type Program {
  pub readonly source: Text,
  pub readonly language: Language,
  pub readonly lines: List<Text>,
  pub readonly line_starts: List<Int>,
  pub readonly bracket_lines: Set<Int>,
  pub readonly tokens: List<Token>,
  pub readonly outline: Outline,
  pub readonly functions: List<Function>,
  pub readonly glossary: Glossary,
  pub readonly calls: List<Call>,
  pub readonly mentions: List<Mention>,
}
  // The lines are the source, cut at each line end, and each begins where the one before it ended.
  claim @lines == @source.parts('\n') and @line_starts.size == @lines.size
  claim every i in 0..@lines.size { @line_starts[i] == size_with_line_ends(@lines[..i]) }
  claim every line in 1..=@lines.size {
    @bracket_lines.has(line) == bracket_lines.is_bracket_line(@lines[line - 1])
  }
  claim tokens.are_in_order(@tokens) and tokens.are_in_order(@outline.code)
  claim every token in @tokens {
    if token.kind == :comment { @outline.comments.has(token) } else { @outline.code.has(token) }
  }

spec fn size_with_line_ends(lines: [Text]) -> Int { lines.sum(line => line.size + 1) }

pub fn Program.new(pasted: Str, language: Language) -> Program {
  // Apart from its kind of line end and the space after it, the code is what was pasted.
  claim if not pasted.has('\r') { result.source == pasted.trim_end() }

  // Blank lines at the top stay, since the line numbers have to match the writer's editor.
  source: Text = pasted.replace("\r\n", "\n").replace("\r", "\n").trim_end()
  var lines = List<Text>(), line_starts = List<Int>(), start = 0
  for line in source.split('\n') {
    invariant line_starts.size == lines.size and start == size_with_line_ends(lines)

    lines.push(line)
    line_starts.push(start)
    start += line.size + 1
  }

  found = tokens.scan(source, language)
  outline = Outline(found)
  defined = functions.find(outline, language)
  var mentions = names.mentions(outline, source, language)
  known = Glossary(outline, defined, mentions, language)
  used = calls.find(outline, source, mentions, known)
  passing.mark_changes(outline, edit mentions, used, known)
  Program {
    source,
    language,
    lines,
    line_starts,
    bracket_lines: bracket_lines.find(lines),
    tokens: found,
    outline,
    functions: defined,
    glossary: known,
    calls: used,
    mentions,
  }
}

pub fn Program.line_at(self, offset: Int) -> Int {
  claim 0 <= result <= @lines.size
  claim every i in 0..@lines.size { (i < result) == (@line_starts[i] <= offset) }

  // The binary search relies on this.
  prove every j in 0..@lines.size {
    every i in 0..j { @line_starts[i] <= @line_starts[j] }
  }

  @line_starts.partition_point(start => start <= offset)
}

// Whether a span begins on this line, ends on it or runs through it.
pub spec fn Program.is_on_line(self, span: Span, line: Int) -> Bool {
  1 <= line <= @lines.size
    and size_with_line_ends(@lines[..line - 1]) <= span.end
    and span.start < size_with_line_ends(@lines[..line])
}

pub spec fn Program.is_below_line(self, span: Span, line: Int) -> Bool {
  1 <= line <= @lines.size and size_with_line_ends(@lines[..line]) <= span.start
}

pub spec fn Program.begins_in_string(self, line: Int) -> Bool {
  any token in @tokens {
    token.kind == :string and token.line < line <= token.last_line
  }
}

pub fn Program.string_lines(self) -> Set<Int> {
  claim every line: Int { result.has(line) == @begins_in_string(line) }

  var found = Set<Int>()
  for token in @tokens {
    if token.kind != :string { continue }
    for above in token.line..token.last_line { found.add(above + 1) }
  }

  found
}

pub fn Program.lines_of(self, span: Span) -> Lines {
  claim if span.start <= @source.size {
    every line in 1..=@lines.size {
      (result.first <= line <= result.last) == @is_on_line(span, line)
        and (line < result.first) == @is_below_line(span, line)
    }
  }

  prove size_with_line_ends(@lines) == @source.size + 1
  Lines { first: @line_at(span.start), last: @line_at(span.end) }
}

// From the first line's text through the last one's, without the spaces at either end.
pub fn Program.span_of(self, range: Lines) -> Span {
  claim every line in 1..=@lines.size {
    @is_on_line(result, line) == (range.first <= line <= range.last)
  }

  (first, last) = (@lines[range.first - 1], @lines[range.last - 1])
  end = @line_starts[range.last - 1] + last.trim_end().size
  Span {
    start: min(@line_starts[range.first - 1] + first.size - first.trim_start().size, end),
    end,
  }
}

// Something that was left open or never opened. `start` is its token's.
pub data Slip { start: Int, message: Text }

// One slip often causes others, so this gives the one that's likeliest to be the cause.
pub fn Program.slip(self) -> Slip? {
  if @tokens.first_where(token => not token.is_closed) is some(open) {
    what = if open.kind == :comment { "comment" } else { "string" }
    return Slip { start: open.start, message: "The {what} on line {open.line} is never closed." }
  }

  strays = brackets.strays(@outline.code, @outline.pairs).map(at => @outline.code[at])
  stray = try (strays.first_where(token => token.text is `{` | "}") else strays.first())
  Slip {
    start: stray.start,
    message: "The {stray.text} on line {stray.line} seems to have no partner.",
  }
}
