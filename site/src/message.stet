// The message that goes to the group chat.
import json { Json }
import ./excerpt { Printed }
import ./fitting { Fate }
import ./program { Program }
import ./selection { Span }

pub data Wording { question: Text = "", expected: Text = "", happened: Text = "" }
Wording is Json

pub data Message { heading: List<Text>, rows: List<Printed> }

// WhatsApp, Telegram and Discord all show what's between two of these as code.
const fence = "```"
const max_quoted_chars = 48

pub fn compose(parsed: Program, span: Span, fates: [Fate], wording: Wording) -> Message {
  labeled = [
    ("", wording.question),
    ("Expected: ", wording.expected),
    ("Happened: ", wording.happened),
  ]
  var heading = labeled
    .filter(((_, words)) => not words.is_blank())
    .map(((label, words)) => "{label}{words.trim()}")
  heading.push(place(parsed, span))
  Message { heading, rows: excerpt.print(excerpt.rows(parsed.lines, fates)) }
}

// The excerpt marks whole lines, so this quotes a selection that's only a part of one.
fn place(parsed: Program, span: Span) -> Text {
  lines = parsed.lines_of(span)
  part = parsed.source[span.start..span.end]
  is_part = lines.first == lines.last and span != parsed.span_of(lines)
  is_quoted = is_part and part.char_count() <= max_quoted_chars and not part.has('`')
  quote = if is_quoted { "`{part}` on " } else { "" }
  "See {quote}{lines.label()} ({parsed.language.label}):"
}

// Code that has a fence of its own would end ours early.
pub fn Message.is_fenced(self) -> Bool { not @rows.any(row => row.text.contains(fence)) }

pub fn Message.text(self) -> Text {
  code = @rows.map(row => "{(row.margin + row.text).trim_end()}").join("\n")
  @heading.join("\n") + if @is_fenced() { "\n{fence}\n{code}\n{fence}" } else { "\n{code}" }
}
