// A pasted program, and all that's worked out from it before anything is selected.
import json { Json }
import ./brackets
import ./language { Language }
import ./names { Mention }
import ./outline { Outline }
import ./selection { Span }
import ./tokens { Token }

pub data Lines { first: Int, last: Int } where first <= last
Lines is Json

pub fn Lines.has(self, line: Int) -> Bool { @first <= line <= @last }

pub fn Lines.label(self) -> Text {
  if @first == @last { "line {@first}" } else { "lines {@first}-{@last}" }
}

pub type Program {
  pub readonly source: Text,
  pub readonly language: Language,
  pub readonly lines: List<Text>,
  pub readonly line_starts: List<Int>,
  pub readonly tokens: List<Token>,
  pub readonly outline: Outline,
  pub readonly mentions: List<Mention>,
}
  claim tokens.are_in_order(@tokens) and tokens.are_in_order(@outline.code)
  claim every token in @tokens { @outline.code.has(token) or @outline.comments.has(token) }

pub fn Program.new(pasted: Str, language: Language) -> Program {
  // Blank lines at the top stay, since the line numbers have to match the writer's editor.
  source: Text = pasted.replace("\r\n", "\n").replace("\r", "\n").trim_end()
  var lines = List<Text>(), line_starts = List<Int>(), start = 0
  for line in source.split('\n') {
    lines.push(line)
    line_starts.push(start)
    start += line.size + 1
  }

  found = tokens.scan(source, language)
  parsed = Outline(found)
  mentions = names.mentions(parsed, source)
  Program { source, language, lines, line_starts, tokens: found, outline: parsed, mentions }
}

pub fn Program.line_at(self, offset: Int) -> Int {
  @line_starts.partition_point(start => start <= offset)
}

pub fn Program.lines_of(self, span: Span) -> Lines {
  Lines { first: @line_at(span.start), last: @line_at(span.end) }
}

// From the first line's text through the last one's, without the spaces at either end.
pub fn Program.span_of(self, range: Lines) -> Span {
  (first, last) = (@lines[range.first - 1], @lines[range.last - 1])
  end = @line_starts[range.last - 1] + last.trim_end().size
  Span {
    start: min(@line_starts[range.first - 1] + first.size - first.trim_start().size, end),
    end,
  }
}

// Something that was left open or never opened. `start` is its token's.
pub data Slip { start: Int, message: Text }

// One slip often causes others, so this gives the one that's likeliest to be the cause.
pub fn Program.slip(self) -> Slip? {
  if @tokens.first_where(token => not token.is_closed) is some(open) {
    what = if open.kind == :comment { "comment" } else { "string" }
    return Slip { start: open.start, message: "The {what} on line {open.line} is never closed." }
  }

  strays = brackets.strays(@outline.code, @outline.pairs).map(at => @outline.code[at])
  stray = try (strays.first_where(token => token.text is `{` | "}") else strays.first())
  Slip {
    start: stray.start,
    message: "The {stray.text} on line {stray.line} seems to have no partner.",
  }
}
