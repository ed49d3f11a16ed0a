// Which lines a message has, against a plain model of generated programs that call their functions.
import ./code_helpers { line_numbers, support_of }
import ./draft { Draft }
import ./language { Language }
import ./program { Lines, Program }

// A ~ stands for the name. A header that doesn't end with a brace has one on the next line.
table Dialect | language: Language | header: Str               | closer: Str | variable: Str {
  c           | :c                 | `int ~(int n) {`          | "}"         | "int ~ = 1;"
  csharp      | :csharp            | `static int ~(int n) {`   | "}"         | "int ~ = 1;"
  allman_c    | :c                 | `int ~(int n)`            | "}"         | "int ~ = 1;"
  allman_cs   | :csharp            | `static int ~(int n)`     | "}"         | "int ~ = 1;"
  dart        | :dart              | `int ~(int n) async {`    | "}"         | "var ~ = 1;"
  go          | :go                | `func ~(n int) int {`     | "}"         | "var ~ = 1"
  java        | :java              | `int ~(int n) throws A {` | "}"         | "int ~ = 1;"
  script      | :javascript        | `function ~(n) {`         | "}"         | "let ~ = 1;"
  arrow       | :javascript        | `const ~ = (n) => {`      | "};"        | "let ~ = 1;"
  kotlin      | :kotlin            | `fun ~(n: Int): Int {`    | "}"         | "val ~ = 1"
  rust        | :rust              | `fn ~(n: i32) -> i32 {`   | "}"         | "const ~: i32 = 1;"
}

type Name = fee | tax | fare | total
type Global = rate | cap
type Deed = call(Name) | read(Global) | plain | blank | comment
type Deeds = List<Deed> where it.size <= 4
data Definition { name: Name, deeds: Deeds }
type Definitions = List<Definition> where it.size <= 3

// Each of these calls is on a line that changes the selected variable.
type Calls = List<Name> where it.size <= 2

// A function as it was written. `lines` has the lines after its header, and the globals that it
// reads.
data Written { name: Name, header: List<Int>, lines: List<Int> = [], calls: List<(Name, Int)> = [] }

data Sketch { dialect: Dialect, lines: List<Text> = [], functions: List<Written> = [] }

fn Sketch.write(edit self, text: Str) -> Int {
  @lines.push(text)
  @lines.size
}

fn Sketch.write_header(edit self, name: Str) -> List<Int> {
  header = @dialect.header.replace("~", name)
  if header.ends_with(`{`) { [@write(header)] } else { [@write(header), @write(`{`)] }
}

// How many of these lines count toward the limit.
fn Sketch.cost(self, lines: [Int]) -> Int {
  lines.count(line => @lines[line - 1] is not `{` | "}" | "};")
}

// The globals are declared on the first lines.
fn Sketch.define(edit self, definition: Definition) {
  header = @write_header(definition.name.name)
  var function = Written { name: definition.name, header }, globals = List<Int>()
  for deed in definition.deeds {
    line = @write(match deed {
      :call(name) => "show({name.name}(1));"
      :read(global) => "show({global.name});"
      :plain => `show("fee()");`
      :blank => ""
      :comment => "// tax(rate)"
    })

    if deed is not :blank | :comment { function.lines.push(line) }
    if deed is :call(name) { function.calls.push((name, line)) }
    if deed is :read(global) { globals.push(Int(global) + 1) }
  }

  function.lines.push(@write(@dialect.closer))
  function.lines.append(globals)
  @functions.push(function)
}

// The functions that are reached from these calls, with the nearest first.
fn Sketch.ranked(self, direct: [(Name, Int)], selected: Int) -> List<Written> {
  var found = List<Written>(), calls = direct.list()
  for _ in @functions {
    level = @functions
      .filter(it => not found.has(it) and calls.any(call => call.0 == it.name))
      .sorted_by(
        it => calls.filter(call => call.0 == it.name).map(call => (call.1 - selected).abs()).min()
          else 0
      )
    calls = level.flat_map(it => it.calls)
    found.extend(level)
  }

  found
}

// It's lower for a nearer line.
fn rank(line: Int, selected: Int) -> (Int, Int) { ((line - selected).abs(), line) }

fn Sketch.fitted(self, selected: Int, ordinary: [Int], ranked: [Written], limit: Int) -> List<Int> {
  var kept = Set.of([selected])
  for line in ordinary.sorted_by(line => rank(line, selected)) {
    if @cost(kept.keys() + [line]) > limit { break }
    kept.add(line)
  }

  for function in ranked {
    cut = ordinary.filter(line => not kept.has(line))
    wanted = (function.header + function.lines).filter(line => not kept.has(line))
    if wanted.any(line => cut.any(other => rank(other, selected) <= rank(line, selected))) { break }
    wider = Set.of(kept.keys() + function.header + function.lines)
    if @cost(wider.keys()) > limit { break }
    kept = wider
  }

  kept.keys().sorted()
}

test "a message about a program with functions has the model's lines, at every limit" (
  dialect: Dialect,
  above: Definitions,
  below: Definitions,
  before: Calls,
  after: Calls,
) {
  set_time_limit(120s)
  var sketch = Sketch { dialect }
  for global in Global.all { _ = sketch.write(dialect.variable.replace("~", global.name)) }
  for definition in above { sketch.define(definition) }
  var ordinary = sketch.write_header("main")
  ordinary.push(sketch.write(`while (ready) {`))
  var direct = before.map(name => (name, sketch.write("answer += {name.name}(1);")))
  selected = sketch.write("show(answer);")
  direct.append(after.map(name => (name, sketch.write("answer += {name.name}(1);"))))
  sketch.lines += ["}", "answer = fee(1);", dialect.closer]
  for definition in below { sketch.define(definition) }

  ordinary += direct.map(call => call.1)
  ordinary += sketch.functions
    .filter(it => direct.any(call => call.0 == it.name))
    .flat_map(it => it.header)
  ranked = sketch.ranked(direct, selected)
  all = sketch.fitted(selected, ordinary, ranked, 99)

  program = Program(sketch.lines.join("\n"), dialect.language)
  lines = Lines { first: selected, last: selected }
  found = support_of(program, selected)
  for limit in 1..=all.size + 1 {
    sent = Draft { limit }.compose(program, program.span_of(lines), found)
    expect (program.source, limit, line_numbers(sent))
      == (program.source, limit, sketch.fitted(selected, ordinary, ranked, limit))
  }

  var roomy = Draft { limit: 1 }
  roomy.make_room(program, lines, found)
  expect roomy.limit == min(sketch.cost(all), 40)
}
