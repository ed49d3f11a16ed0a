// Which variable a name means, as seen in the lines that are gathered for it.
import test_tabs
import ./code_helpers { check_reasons, gathered, gathered_for, gathered_for_show }
import ./language { Language }
import ./page_helpers { ask_about, copied_lines }
import ./program { Lines, Program }
import ./support

// A ~ stands for the parameter, if there is one.
table Dialect | language: Language | declaration: Str | parameter: Str | function: Str
    | lambda: Str {
  javascript     | :javascript | "let a = 0;"   | "a"      | `function f(~) {`          | `(~) => {`
  old_javascript | :javascript | "const a = 0;" | "a"      | `const f = function (~) {` | `function (~) {`
  hoisting       | :javascript | "var a = 0;"   | "a"      | `function f(~) {`          | `function (~) {`
  java           | :java       | "int a = 0;"   | "int a"  | `void f(~) {`              | `(~) -> {`
  csharp         | :csharp     | "var a = 0;"   | "int a"  | `void f(~) {`              | `(~) => {`
  cpp            | :cpp        | "int a = 0;"   | "int a"  | `auto f = [&](~) {`        | `[&](~) {`
  dart           | :dart       | "var a = 0;"   | "a"      | `void f(~) {`              | `(~) {`
  go             | :go         | "a := 0"       | "a int"  | `func f(~) {`              | `func(~) {`
  kotlin         | :kotlin     | "var a = 0"    | "a: Int" | `fun f(~) {`               | `fun(~) {`
}

type Heading = function | callback | assigned_callback | branch | attempt | repeat

// Each Bool says whether the new block's header declares `a`, if it's of a kind that can.
type Step = declare | assign | read | open(Heading, Bool) | open_sequel(Bool) | close
type Steps = List<Step> where it.size <= 24

// Blocks are known by their indexes, and block 0 is the whole file.
data Block {
  parent: Int,
  function: Int,
  heading: Heading,
  header_lines: List<Int>,
  declared_on: Int? = none,
}

data Occurrence { line: Int, block: Int, is_write: Bool, is_in_header: Bool }

// A program about the name `a`, with a record of its structure that owes nothing to the reader.
data Sketch {
  dialect: Dialect,
  lines: List<Text> = [],
  blocks: List<Block> = [Block { parent: 0, function: 0, heading: :function, header_lines: [] }],
  occurrences: List<Occurrence> = [],
  current: Int = 0,
}

fn Sketch.apply(edit self, step: Step) {
  block = copy @blocks[@current]
  match step {
    :declare if @dialect == :hoisting => {
      @lines.push(@dialect.declaration)
      @note()

      // A var belongs to the whole of its function.
      var owner = @current
      while @blocks[owner].heading is :branch | :attempt | :repeat { owner = @blocks[owner].parent }
      @blocks[owner].declared_on = @blocks[owner].declared_on else Int(@lines.size)
    }
    :declare if block.declared_on is none => {
      @lines.push(@dialect.declaration)
      @note_declaration()
    }
    :declare | :assign => {
      @lines.push("a = 1;")
      @note()
    }
    :read => {
      @lines.push("show(a);")
      @note(is_write: false)
    }
    :open(heading, declares) => @open(heading, declares, none)
    :open_sequel(declares) => if block.heading is not :function | :repeat {
      @current = block.parent
      @open(block.heading, declares, block)
    }
    :close => if @current != 0 {
      @lines.push(if block.heading is :callback | :assigned_callback { "});" } else { "}" })
      @current = block.parent
    }
  }
}

// `earlier` is the block that this one follows in the same statement, as an else follows its if.
fn Sketch.open(edit self, heading: Heading, declares: Bool, earlier: Block?) {
  header: Text = match (heading, earlier is none) {
    (:function, _) => @dialect.function
    (:callback, true) => "run({@dialect.lambda}"
    (:assigned_callback, true) => "a = run({@dialect.lambda}"
    (:callback | :assigned_callback, false) => "}, {@dialect.lambda}"
    (:branch, true) => `if (ready) {`
    (:branch, false) => `} else if (late) {`
    (:attempt, true) => `try {`
    (:attempt, false) => `} catch (~) {`
    (:repeat, _) => if declares { loop_header(@dialect) } else { `while (ready) {` }
  }

  @lines.push(header.replace("~", if declares { @dialect.parameter } else { "" }))
  if header.starts_with("a =") { @note(is_in_header: true) }
  around = copy (earlier else @blocks[@current])
  is_function = heading is :function | :callback | :assigned_callback and earlier is none
  @blocks.push(Block {
    parent: @current,
    function: if is_function { @blocks.size } else { around.function },
    heading,
    header_lines: around.header_lines + [Int(@lines.size)],
  })

  @current = @blocks.size - 1
  if declares and (header.has('~') or heading == :repeat) { @note_declaration(is_in_header: true) }

  // A statement of up to five lines would come whole.
  @lines.grow_by(4, "")
}

table loop_header(dialect: Dialect) -> Str {
  :javascript or :old_javascript => `for (const a of all) {`
  :go                            => `for _, a := range all {`
  :kotlin                        => `for (a in all) {`
  else                           => `for (int a = 0; a < 3; a++) {`
}

fn Sketch.note(edit self, is_write: Bool = true, is_in_header: Bool = false) {
  @occurrences.push(Occurrence { line: @lines.size, block: @current, is_write, is_in_header })
}

fn Sketch.note_declaration(edit self, is_in_header: Bool = false) {
  @blocks[@current].declared_on = Int(@lines.size)
  @note(is_in_header: is_in_header)
}

// The blocks whose `a` this could be, from the inside out. There are several if it comes above a
// declaration. JavaScript then means the first, and the other languages mean the last.
fn Sketch.meanings(self, occurrence: Occurrence) -> List<Int> {
  var found = List<Int>(), block = occurrence.block
  while block != 0 {
    if @blocks[block].declared_on is some(line) {
      found.push(block)
      if line <= occurrence.line { return found }
    }

    block = @blocks[block].parent
  }

  found + [0]
}

fn Sketch.meaning(self, occurrence: Occurrence) -> Int? {
  all = @meanings(occurrence)
  if @dialect.language == :javascript { all.first() } else { all.last() }
}

// A block and those around it, from the inside out.
fn Sketch.blocks_around(self, block: Int) -> List<Int> {
  if block == 0 { [0] } else { [block] + @blocks_around(@blocks[block].parent) }
}

// Here each callback is a function of its own.
fn Sketch.home(self, occurrence: Occurrence) -> Int? {
  @blocks_around(occurrence.block)
    .first_where(block => @blocks[block].heading is :function | :callback | :assigned_callback)
}

// Whether it's earlier, or in a loop that holds the line that's asked about, or in another
// function.
fn Sketch.can_support(self, other: Occurrence, asked: Occurrence) -> Bool {
  shares_loop = @blocks_around(asked.block)
    .any(block => @blocks[block].heading == :repeat and @blocks_around(other.block).has(block))
  other.line < asked.line or shares_loop or @home(other) != @home(asked)
}

// The writes that may be gathered: those of the same variable or the same function, those in the
// headers around, and so on from each of these.
fn Sketch.related_lines(self, asked: Occurrence) -> List<Int> {
  var found: List<Occurrence> = [asked]
  var done = 0
  while done < found.size {
    from = found[done]
    done += 1
    for other in @occurrences {
      is_related = @meanings(from).any(block => @meanings(other).has(block))
        or @blocks[from.block].function == @blocks[other.block].function
        or @blocks[from.block].header_lines.has(other.line)
      if is_related and other.is_write and @can_support(other, asked) and not found.has(other) {
        found.push(other)
      }
    }
  }

  found.map(occurrence => occurrence.line)
}

test "every write that can support a line is gathered, and none to another function's namesake" (
  steps: Steps,
  dialect: Dialect,
) {
  var sketch = Sketch { dialect }
  for step in steps {
    sketch.apply(step)
    sketch.apply(:read)
  }

  while sketch.current != 0 {
    sketch.apply(:close)
    sketch.apply(:read)
  }

  program = Program(sketch.lines.join("\n"), dialect.language)
  for asked in sketch.occurrences.filter(it => not it.is_write) {
    (found, related) = (gathered(program, asked.line), sketch.related_lines(asked))
    missed = sketch.occurrences
      .filter(it => sketch.can_support(it, asked))
      .filter(
        it => it.is_write and sketch.meaning(it) == sketch.meaning(asked) and not found.has(it.line)
      )
    unrelated = sketch.occurrences.filter(
      it => found.has(it.line) and not it.is_in_header and not related.has(it.line)
    )
    expect missed == []
    expect unrelated == []
  }
}

test "a callback's parameter doesn't hide the variable that gets its result" {
  expect gathered_for_show("const a = all.find(a => a.isReady);|show(a);", :javascript) == [1]
  expect gathered_for_show(`let a;|if (all.some(a => a)) {|a = 1;|}|show(a);`, :javascript)
    == [1, 2, 3]
}

test "two callbacks of one call each have their own variables" {
  source = `run(() => {|let a;|}, () => {|let a;|function f() {|show(a);|}|});`
  expect gathered_for_show(source, :javascript) == [1, 3, 4, 5]
}

test "a variable of an if isn't known in its else" {
  source = `let a;|function f() {|if (c) {|let a;|} else {|a = 2;|}|}|show(a);`

  // Line 4 comes along as line 6's namesake in the same function.
  expect gathered_for_show(source, :javascript) == [1, 2, 3, 4, 5, 6]
}

test "a bare loop variable is a new one in Kotlin, and the outer one in JavaScript" {
  target = each("a", "(a, b)")
  expect gathered_for_show("var a = 0|for ({target} in all) f()|show(a)", :kotlin) == [1]
  header = each("a in all", "a of all", "[b, a] of all")
  expect gathered_for_show("let a;|for ({header}) f();|show(a);", :javascript) == [1, 2]
}

test "a new variable may be made from the one that it hides" {
  expect gathered_for_show(`var a = 0|func f() {|a := a + 1|show(a)|}`, :go) == [1, 2, 3]
  expect gathered_for_show(`var a = 0|func f() {|a := 1|show(a)|}`, :go) == [2, 3]
  expect gathered_for_show(`int a;|void f() {|int a = 1, b = a;|show(b);|}`, :c) == [2, 3]
}

test "a var in a catch sets the catch's own variable of that name" {
  source = `try {} catch (a) {|var a = 0;|function f() {|show(a);|}|}`
  expect gathered_for_show(source, :javascript) == [1, 2, 3]
}

test "a var that counts a loop is known after it, but not in another loop that it counts" {
  counting = "for (var i = 0; i < 3; i++)"
  expect gathered_for_show("{counting} f();|show(i);", :javascript) == [1]
  expect gathered_for_show("{counting} f();|{counting}|show(i);", :javascript) == [2]
  expect gathered_for_show("{counting} f();|show(i);", :csharp) == []
}

table PhpFunction | header: Str                        | first_line: Str  | is_shared: Bool {
  plain           | `function f() {`                   | "g();"           | false
  with_parameter  | `function f($a) {`                 | "g();"           | false
  other_global    | `function f() {`                   | "global $b;"     | false
  by_value        | `$f = function () use ($a, &$b) {` | "g();"           | false
  global          | `function f() {`                   | "global $a;"     | true
  second_global   | `function f() {`                   | "global $b, $a;" | true
  by_reference    | `$f = function () use ($b, &$a) {` | "g();"           | true
}

test "a PHP function changes an outer variable only by global or use (&)" {
  function = each(PhpFunction.all)
  (outer, inner) =
    (each("$a = 0;", `if (c()) { $a = 0; }`), each("$a = 1;", `if (c()) { $a = 1; }`))
  start = "{outer}|{function.header}|{function.first_line}|{inner}"
  expect gathered_for_show("{start}|};|show($a);", :php)
    == if function.is_shared { [1, 2, 4] } else { [1] }
  sees_outer = function.is_shared or function == :by_value
  expect gathered_for_show("{start}|show($a);|};", :php)
    == if sees_outer { [1, 2, 4] } else { [2, 4] }
}

test "a val in a Kotlin class's header is a field, and a plain parameter isn't" {
  expect gathered_for_show(`class Pupil(val age: Int)|fun f() {|show(ada.age)|}`, :kotlin) == [1, 2]
  expect gathered_for_show(`class Pupil(age: Int)|fun f() {|show(ada.age)|}`, :kotlin) == [2]
}

test "a JavaScript name that begins with $ isn't made anew by assigning to it" {
  source = `let $list;|function f() {|$list = g();|}|show($list);`
  expect gathered_for_show(source, :javascript) == [1, 2, 3]
}

test "another function's local and another loop's counter are left out, but a field isn't" {
  check_reasons("""
    class A \{                         // header
      int total;                      // declares total
      void reset() \{                  // header
        int n = 0;
        this.total = 0;               // sets total
      }
      void run(int n) \{               // header
        for (int i = 0; i < 3; i++) \{ }
        for (int i = 0; i < 5; i++) \{ // header
          «total += n * i;»
        }
      }
    }
    """)
}

test "a name that's declared twice shows both places" {
  check_reasons(
    """
      let grade = "F"        // declares grade
      if (passed) \{          // header
        let grade = "A"      // declares grade
      }
      show(«grade»)
      """,
    language: :javascript,
  )
}

test "a PHP variable belongs to its function" {
  check_reasons(
    """
      function a() \{
        $n = 1;
      }
      function b() \{         // header
        if (ready()) \{       // header
          $n = 2;            // sets $n
        }
        echo «"got $n"»;
      }
      """,
    language: :php,
  )
}

test "what a PHP loop's header assigns is known after it, but not in another loop that does" {
  line = each(`while ($a = f()) { }`, `while (list($x, $a) = f()) { }`, `for ($a = 0; f();) { }`)
  expect gathered_for("$a", [line], :php) == [line]
  expect gathered_for("$a", [line, "while ($a = g())"], :php) == ["while ($a = g())"]
}

test "a name that's declared at each of a thousand depths doesn't hang the page" {
  program = Program(`{ a := f() `.repeat(1000) + "\n  g(a)", :go)
  expect support.gather(program, program.span_of(Lines { first: 1, last: 2 })).reasons.is_empty()
}

// A rule that sets one of three CSS variables, perhaps from another. A line may end at any ~.
table Rule     | form: Str {
  root         | `:root {~SET;~}`
  no_semicolon | `.dark {~SET~}`
  among_others | `a:hover, input[type=text] { color: red; SET; margin: 0 auto; }`
  nested       | `@media (min-width: 40em) {~#main {~SET;~}~}`
}

type Color = main | main_dark | ink
data Setter { rule: Rule, target: Color, from: Color?, is_one_line: Bool }

fn css_name(color: Color) -> Text { "--{color.name.replace("_", "-")}" }

test "a CSS variable brings every earlier rule that sets it, or sets one that it's made from" (
  setters: List<Setter>,
  asked: Color,
) {
  var needed = Set.of([asked])
  for _ in Color.all {
    for setter in setters {
      if needed.has(setter.target) and setter.from is some(from) { needed.add(from) }
    }
  }

  var lines = List<Text>(), expected = List<Int>()
  for setter in setters {
    value = setter.from.map(from => "var({css_name(from)}, red)") else "#0b5c40"
    rule = setter.rule.form.replace("SET", "{css_name(setter.target)}: {value}")
    for line in rule.replace("~", if setter.is_one_line { " " } else { "\n" }).lines() {
      lines.push(line)
      if needed.has(setter.target) and line != "}" { expected.push(lines.size) }
    }
  }

  lines.push("p \{ color: var({css_name(asked)}); }")
  program = Program(lines.join("\n"), :css)
  expect gathered(program, lines.size) == expected
}

test "a CSS variable comes from another rule" with test_tabs {
  code = """
    :root \{
      --green: #0b5c40;
      --gap: 1rem;
      --link: var(--green);
    }
    a \{
      margin: var(--gap);
      color: var(--link);
    }
    """
  expect copied_lines(ask_about(8, code)) == [1, 2, 4, 6, 8]
}
