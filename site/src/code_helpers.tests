// Questions that several files' tests ask of a program, without opening the page.
import ./language { Language }
import ./message { Message }
import ./outline { Outline }
import ./program { Lines, Program }
import ./selection { Span }
import ./support { Support }
import ./tokens
import ./names

// A small program, and the offset of the `a` that it passes to `f`.
pub const small_code = "int a = 1;\nint b = 2;\nif (c) \{\n  f(a);\n}"
pub const read_of_a = 35

// What could be taken for a bracket, or for the start or the end of a string or a comment.
pub const risky_marks = "()[]\{}\"'`/*\\#"

// The brackets that are read as code.
pub fn brackets(source: Str, language: Language) -> Text {
  tokens.scan(source, language)
    .filter(token => token.kind is :open(_) | :close(_))
    .map(token => token.text)
    .join("")
}

// The names that are used in this way, with spaces between them.
pub fn named(use: names.Use, source: Str, language: Language) -> Text {
  found = names.mentions(Outline(tokens.scan(source, language)), source, language)
  found.filter(mention => mention.use == use).map(mention => mention.variable.name).join(" ")
}

// All that's gathered when one line is selected.
pub fn support_of(program: Program, line: Int) -> Support {
  support.gather(program, program.span_of(Lines { first: line, last: line }))
}

// The numbers of those lines, in order.
pub fn gathered(program: Program, line: Int) -> List<Int> {
  support_of(program, line).reasons.keys().sorted()
}

// The lines that are gathered for the one that calls `show`. A | stands for a line end.
pub fn gathered_for_show(source: Str, language: Language) -> List<Int> {
  program = Program(source.replace("|", "\n"), language)
  index = program.lines.find_where(line => line.contains("show(")) else panic("nothing is shown")
  gathered(program, index + 1)
}

// The lines of `body` that are gathered for a `show(name);` that follows it in a function. Names
// are written with a $, which is dropped in every language but PHP.
pub fn gathered_for(name: Str, body: [Text], language: Language) -> List<Text> {
  lines: List<Text> = [`void run() {`] + body.list() + ["show({name});", "}"]
  source = lines.join("\n")
  program = Program(if language == :php { source } else { source.replace("$", "") }, language)
  gathered(program, lines.size - 1)[1..].map(line => lines[line - 1])
}

// Checks a program in which the selection is between « and », and each line that should be
// gathered ends with a comment that gives its reason.
pub fn check_reasons(marked: Str, language: Language = :java) {
  start = marked.find_bytes("«") else panic("nothing is selected")
  end = marked.replace("«", "").find_bytes("»") else panic("the selection has no end")
  program = Program(marked.replace("«", "").replace("»", ""), language)
  found = support.gather(program, Span { start, end }).reasons
  for index, line in program.lines {
    reason: Text? = found.get(index + 1).map(it => match it {
      :header => "header"
      :begins_chain => "begins the chain"
      :falls_through => "falls through"
      :declares(name) => "declares {name}"
      :sets(name) => "sets {name}"
      :in_body(name) => "in {name}"
    })

    expect "{line}: {reason else ""}" == "{line}: {line.cut_text("// ").1 else ""}"
  }
}

// The numbers of a message's lines.
pub fn line_numbers(sent: Message) -> List<Int> {
  sent.rows.filter(it => it.row is :line(_, _, _)).map(it => it.row.first())
}
