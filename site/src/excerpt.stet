// The numbered excerpt: the lines that are shown, and a marker for each run of those that aren't.
import ./tokens

// How a line is to appear. A hidden one is only counted, in a gap.
pub type Look = hidden | plain | selected

pub type Row = line(number: Int, text: Text, is_selected: Bool) | gap(first: Int, last: Int)

pub fn Row.first(self) -> Int {
  match self {
    :line(number, _, _) | :gap(number, _) => number
  }
}

pub fn Row.last(self) -> Int {
  match self {
    :line(number, _, _) | :gap(_, number) => number
  }
}

pub fn rows(lines: [Text], looks: [Look]) -> List<Row> {
  require lines.size == looks.size

  // Every line of the program is accounted for once, in order, by a row of its own or by a gap.
  claim covers(result, lines.size)
  claim every row in result { is_true_to(row, lines, looks) }

  // Each line that's to be shown has a row, and there are no others.
  claim every i in 0..looks.size {
    if looks[i] != :hidden {
      any row in result { row is :line(number, _, _) and number == i + 1 }
    }
  }

  claim result.count(row => row is :line(_, _, _)) == looks.count(look => look != :hidden)

  var found = List<Row>()
  for index, look in looks {
    number = index + 1
    if look != :hidden {
      found.push(:line(number, lines[index], look == :selected))
    } else if found.last() is some(:gap(first, _)) {
      found[found.size - 1] = :gap(first, number)
    } else {
      found.push(:gap(number, number))
    }
  }

  found
}

pub spec fn covers(all: [Row], line_count: Int) -> Bool {
  if all.is_empty() { return line_count == 0 }
  all[0].first() == 1
    and all[all.size - 1].last() == line_count
    and every i in 1..all.size { all[i].first() == all[i - 1].last() + 1 }
}

// A line has the number and the text that it had in the program, and a gap hides no line to show.
pub spec fn is_true_to(row: Row, lines: [Text], looks: [Look]) -> Bool {
  1 <= row.first() <= row.last() <= lines.size and match row {
    :line(number, text, is_selected) => text == lines[number - 1]
      and looks[number - 1] != :hidden
      and is_selected == (looks[number - 1] == :selected)
    :gap(first, last) => every i in first - 1..last { looks[i] == :hidden }
  }
}

// A row as it's written in the message, which is its margin and then its text.
pub data Printed { row: Row, margin: Text, text: Text, is_in_string: Bool = false }

// A line is written with its own number, a > if it's selected, and its text, of which only the
// spaces at the ends may differ. A gap says how many lines it hides.
pub spec fn Printed.spells_its_row(self) -> Bool {
  match @row {
    :line(number, text, is_selected) => is_padded(
      @margin,
      signed_decimal(number) + if is_selected { "> " } else { "| " },
    ) and @spells(text)
    :gap(first, last) => is_padded(@margin, ": ")
      and @text
        == "... "
          + decimal_with_commas(last - first + 1)
          + if first == last { " line" } else { " lines" }
  }
}

// A line that begins inside a string has its own leading space, even if that's all that it has.
spec fn Printed.spells(self, line: Str) -> Bool {
  if @is_in_string {
    return @text == if line.is_blank() { line } else { line.trim_end() }
  }

  if line.is_blank() { @text == "" } else { is_padded(@text, line.trim()) }
}

// Whether `whole` is `content`, after any number of spaces.
spec fn is_padded(whole: [u8], content: [u8]) -> Bool {
  whole.ends_with(content) and every i in 0..whole.size - content.size { whole[i] == ' ' }
}

// A chat bubble is narrow, so each depth of indent that's in use becomes two spaces. The space
// before one of the `string_lines` is a part of its string, and no indent.
pub fn print(all: [Row], string_lines: Set<Int>) -> List<Printed> {
  claim result.size == all.size and every i in 0..all.size { result[i].row == all[i] }
  claim every printed in result { printed.spells_its_row() }
  claim every printed in result {
    if printed.row is :line(number, _, _) { printed.is_in_string == string_lines.has(number) }
  }

  var indents = List<Int>(), width = 1
  for row in all {
    :line(number, text, _) = row else continue
    width = "{number}".size
    if text.is_blank() or string_lines.has(number) { continue }
    indent = plain_indent(text)
    if not indents.has(indent) { indents.push(indent) }
  }

  all.map(row => match row {
    :line(number, text, is_selected) => {
      depth = indents.count(indent => indent < plain_indent(text))
      margin = "{number}".pad_start(width) + if is_selected { "> " } else { "| " }
      is_in_string = string_lines.has(number)
      shown: Text = match (is_in_string, text.is_blank()) {
        (true, true) => text
        (true, false) => text.trim_end()
        (false, true) => ""
        (false, false) => "  ".repeat(depth) + text.trim()
      }

      Printed { row, margin, text: shown, is_in_string }
    }
    :gap(first, last) => {
      count = (last - first + 1).with_noun("line", "lines")
      Printed { row, margin: ": ".pad_start(width + 2), text: "... {count}" }
    }
  })
}

// No-break spaces stay as they are, since they may be why the code won't compile.
fn plain_indent(line: Str) -> Int {
  tokens.indent_of(line.bytes[..line.size - line.trim_start().size])
}
