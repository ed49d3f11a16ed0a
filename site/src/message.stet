// The message that goes to the group chat.
import json { Json }
import ./bracket_lines
import ./excerpt { Look, Printed }
import ./fitting { Fate }
import ./program { Program }
import ./selection { Span }

pub data Wording { question: Text = "", expected: Text = "", happened: Text = "" }
Wording is Json

pub data Message { heading: List<Text>, rows: List<Printed> }

pub spec fn Message.shows(self, line: Int) -> Bool {
  any printed in @rows { printed.row is :line(number, _, _) and number == line }
}

// Whether the line is shown with a >.
pub spec fn Message.marks(self, line: Int) -> Bool {
  any printed in @rows { printed.row is :line(number, _, true) and number == line }
}

// How many of its lines count toward the limit.
pub spec fn Message.room(self, lines: [Text]) -> Int {
  range_list(0, lines.size)
    .count(i => @shows(i + 1) and not bracket_lines.is_bracket_line(lines[i]))
}

pub spec fn Message.says(self, label: Str, words: Str) -> Bool {
  words.is_blank() or @heading.has(label + words.trim())
}

// Every line is there once and in order, either with its own number and text or counted in a gap.
pub spec fn Message.accounts_for(self, lines: [Text]) -> Bool {
  excerpt.covers(@rows.map(printed => printed.row), lines.size) and every printed in @rows {
    printed.spells_its_row() and match printed.row {
      :line(number, text, _) => lines.get(number - 1) == text
      :gap(first, last) => first <= last
    }
  }
}

// Each line that begins inside a string has its own leading space, and no other is taken for one.
pub spec fn Message.keeps_strings_of(self, program: Program) -> Bool {
  every printed in @rows {
    if printed.row is :line(number, text, _) {
      if program.begins_in_string(number) {
        printed.text == if text.is_blank() { text[..] } else { text.trim_end() }
      } else {
        not printed.is_in_string
      }
    }
  }
}

// WhatsApp, Telegram and Discord all show what's between two of these as code.
const fence = "```"
const max_quoted_chars = 48

pub fn compose(program: Program, span: Span, fates: [Fate], wording: Wording) -> Message {
  claim result.accounts_for(program.lines)
  claim result.keeps_strings_of(program)
  claim every line in 1..=fates.size {
    result.shows(line) == fates[line - 1].is_shown
      and result.marks(line) == (fates[line - 1] == :selected)
  }

  claim result.room(program.lines) == fitting.room(fates, program.bracket_lines)

  // Whatever the writer has said is there, under its own label.
  claim result.says("", wording.question)
    and result.says("Expected: ", wording.expected)
    and result.says("Happened: ", wording.happened)

  labeled = [
    ("", wording.question),
    ("Expected: ", wording.expected),
    ("Happened: ", wording.happened),
  ]
  var heading = labeled
    .filter(((_, words)) => not words.is_blank())
    .map(((label, words)) => "{label}{words.trim()}")
  heading.push(place(program, span))
  rows = excerpt.rows(program.lines, fates.map(look_of))
  Message { heading, rows: excerpt.print(rows, program.string_lines()) }
}

table look_of(fate: Fate) -> Look {
  :selected             => :selected
  :added or :supporting => :plain
  :cut or :unused       => :hidden
}

// The excerpt marks whole lines, so this quotes a selection that's only a part of one.
fn place(program: Program, span: Span) -> Text {
  lines = program.lines_of(span)
  part = program.source[span.start..span.end]
  is_part = lines.first == lines.last and span != program.span_of(lines)
  is_quoted = is_part and part.char_count() <= max_quoted_chars and not part.has('`')
  quote = if is_quoted { "`{part}` on " } else { "" }
  "See {quote}{lines.label()} ({program.language.label}):"
}

// Code that has a fence of its own would end ours early.
pub fn Message.is_fenced(self) -> Bool { not @rows.any(row => row.text.contains(fence)) }

pub fn Message.text(self) -> Text {
  claim result.starts_with(@heading.join("\n") + "\n")

  // The text ends with all of the rows, one to a line, and then at most a fence.
  spec written = "\n"
    + @rows
      .map(row => if row.text == "" { row.margin.trim_end() } else { row.margin + row.text })
      .join("\n")
  claim result.ends_with(written) or result.ends_with(written + "\n```")

  code = @rows
    .map(row => if row.text == "" { "{row.margin.trim_end()}" } else { row.margin + row.text })
    .join("\n")
  @heading.join("\n") + if @is_fenced() { "\n{fence}\n{code}\n{fence}" } else { "\n{code}" }
}
