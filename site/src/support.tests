import ./code_helpers { check_reasons, gathered, gathered_for, support_of }
import ./language { Language }

test "headers and earlier assignments are gathered, and nothing else" {
  check_reasons("""
    class Shop \{           // header
      void run() \{         // header
        int price = 5;     // declares price
        int other = 2;
        print(price);
        price += 1;        // sets price
        print(«price», other);
        price = 9;
      }
    }
    """)
}

test "an assignment brings what it depends on, and the condition that it's under" {
  check_reasons("""
    int rate = 2;          // declares rate
    int unused = rate;
    boolean late = true;   // declares late
    int fee = 0;           // declares fee
    if (late)              // header
      fee = rate * 3;      // sets fee
    «print(fee);»
    """)
}

test "selecting the name that's assigned follows its new value" {
  check_reasons("""
    int a = 1;             // declares a
    int «b» = a;
    """)
}

test "another function's local and another loop's counter are left out, but a field isn't" {
  check_reasons("""
    class A \{                         // header
      int total;                      // declares total
      void reset() \{                  // header
        int n = 0;
        this.total = 0;               // sets total
      }
      void run(int n) \{               // header
        for (int i = 0; i < 3; i++) \{ }
        for (int i = 0; i < 5; i++) \{ // header
          «total += n * i;»
        }
      }
    }
    """)
}

test "a name that's declared twice shows both places" {
  check_reasons(
    """
      let grade = "F"        // declares grade
      if (passed) \{          // header
        let grade = "A"      // declares grade
      }
      show(«grade»)
      """,
    language: :javascript,
  )
}

test "a function that's called comes with its body" {
  check_reasons(
    """
      int twice(int n)       // declares twice
      \{                      // declares twice
        return n * 2;        // in twice
      }                      // in twice
      int n = «twice(4)»;
      """,
    language: :c,
  )
}

test "a PHP variable belongs to its function" {
  check_reasons(
    """
      function a() \{
        $n = 1;
      }
      function b() \{         // header
        if (ready()) \{       // header
          $n = 2;            // sets $n
        }
        echo «"got $n"»;
      }
      """,
    language: :php,
  )
}

test "a selection with no names uses those on its line" {
  check_reasons("""
    int a = 1;             // declares a
    print(a / «2»);
    """)
}

test "a write to another field, or to another object's, is left out" {
  check_reasons("""
    Form form = find();        // declares form
    form.title = "a";
    other.amount = 1;
    form.amount = 2;           // sets form
    form.onSubmit(() -> \{      // header
      «send(form.amount);»
    });
    """)
}

test "a whole object depends on all of its fields" {
  check_reasons("""
    s.name = "Ada";            // sets s
    s.marks.add(1);            // sets s
    «s.print();»
    """)
}

test "a name that a header assigns is followed too" {
  check_reasons("""
    int late = read();         // declares late
    if (late = 1)              // header
      «warn();»
    """)
}

test "a function comes with its body, even if it's assigned or its body is branches" {
  (header, language) = each(
    (`const f = (n) => {`, Language.javascript),
    (`$f = function ($n) {`, Language.php),
    (`f := func(n int) int {`, Language.go),
    (`auto f = [&](int n) -> int {`, Language.cpp),
    (`let f = move |n| {`, Language.rust),
    (`var f = (n) async {`, Language.dart),
    (`Rule f = delegate (int n) {`, Language.csharp),
    (`int f(int n) => n switch {`, Language.csharp),
    (`Rule f = n -> switch (n) {`, Language.java),
    (`fun f(n: Int) = when (n) {`, Language.kotlin),
  )
  function: List<Text> = [header, "g($a);", "};"]
  expect gathered_for("$f(1)", function, language) == function

  // What its body reads is no part of its value.
  expect not gathered_for("$f(1)", ["$a = 0;", "$a = 1;"] + function, language).has("$a = 1;")
}

test "what a PHP loop's header assigns is known after it, but not in another loop that does" {
  line = each(`while ($a = f()) { }`, `while (list($x, $a) = f()) { }`, `for ($a = 0; f();) { }`)
  expect gathered_for("$a", [line], :php) == [line]
  expect gathered_for("$a", [line, "while ($a = g())"], :php) == ["while ($a = g())"]
}

const scraps = `( ) [ ] { } , , ; : . = = := => -> * & < > a A _ this "" if else for when switch try catch var new list out ref`

test "lines can be gathered from any jumble of code" (picks: List<u8>, language: Language) {
  words = scraps.words().list().map(word => "{word} ") + ["\n", "\n  "]
  program = Program(picks.map(pick => words[pick % words.size]).join(""), language)
  for line in 1..=program.lines.size {
    expect gathered(program, line).all(other => 1 <= other <= program.lines.size and other != line)
  }
}

test "a name that's declared at each of a thousand depths doesn't hang the page" {
  program = Program(`{ a := f() `.repeat(1000) + "\n  g(a)", :go)
  expect gather(program, program.span_of(Lines { first: 1, last: 2 })).reasons.is_empty()
}

// A rule that sets one of three CSS variables, perhaps from another. A line may end at any ~.
table Rule     | form: Str {
  root         | `:root {~SET;~}`
  no_semicolon | `.dark {~SET~}`
  among_others | `a:hover, input[type=text] { color: red; SET; margin: 0 auto; }`
  nested       | `@media (min-width: 40em) {~#main {~SET;~}~}`
}

type Color = main | main_dark | ink
data Setter { rule: Rule, target: Color, from: Color?, is_one_line: Bool }

fn css_name(color: Color) -> Text { "--{color.name.replace("_", "-")}" }

test "a CSS variable brings every earlier rule that sets it, or sets one that it's made from" (
  setters: List<Setter>,
  asked: Color,
) {
  var needed = Set.of([asked])
  for _ in Color.all {
    for setter in setters {
      if needed.has(setter.target) and setter.from is some(from) { needed.add(from) }
    }
  }

  var lines = List<Text>(), expected = List<Int>()
  for setter in setters {
    value = setter.from.map(from => "var({css_name(from)}, red)") else "#0b5c40"
    rule = setter.rule.form.replace("SET", "{css_name(setter.target)}: {value}")
    for line in rule.replace("~", if setter.is_one_line { " " } else { "\n" }).lines() {
      lines.push(line)
      if needed.has(setter.target) and line != "}" { expected.push(lines.size) }
    }
  }

  lines.push("p \{ color: var({css_name(asked)}); }")
  program = Program(lines.join("\n"), :css)
  expect gathered(program, lines.size) == expected
}

// The ways to show a variable ~ inside a string.
table Hole      | language: Language | quote: Str | closer: Str | form: Str {
  kotlin        | :kotlin            | `"`        | `"`         | "$~"
  kotlin_braces | :kotlin            | `"`        | `"`         | `${all.map { "}" } + ~}`
  dart          | :dart              | "'"        | "'"         | "$~"
  dart_braces   | :dart              | "'"        | "'"         | `${f('text', ~)}`
  php           | :php               | `"`        | `"`         | "$~"
  php_braces    | :php               | `"`        | `"`         | `{$all["text"][$~]}`
  php_heredoc   | :php               | "<<<A\n"   | "\nA"       | "$~"
  script        | :javascript        | "`"        | "`"         | `${~}`
  script_object | :javascript        | "`"        | "`"         | `${f({ size: 1 }, ~)}`
  script_nested | :javascript        | "`"        | "`"         | "$\{ok ? `text $\{1}` : ~}"
  script_inner  | :javascript        | "`"        | "`"         | "$\{f(`text $\{~}`)}"
  csharp        | :csharp            | `$"`       | `"`         | `{f("text", ~):N2}`
  csharp_raw    | :csharp            | `$"""`     | `"""`       | `{~}`
  rust          | :rust              | `"`        | `"`         | `{~:>8}`
}

const fillers = ["", " ", " text ", "₦", "’s ", "°", "🎉", ": ", "\\n"]

type Fillings = List<u8> where 1 <= it.size <= 4

test "every name that a string shows is followed, and none of its words" (fillings: Fillings) {
  for hole in Hole.all {
    var string = "{hole.quote}text ", assignments = List<Text>()
    for index, filling in fillings {
      string += fillers[filling % fillers.size] + hole.form.replace("~", "name{index}")
      assignments.push("name{index} = 1;")
    }

    sigil = if hole.language == :php { "$" } else { "" }
    lines = (assignments + ["text = 1;"]).map(line => sigil + line)
    program = Program(lines.join("\n") + "\nshow({string}{hole.closer});", hole.language)
    found = gather(program, program.span_of(Lines {
      first: lines.size + 1,
      last: program.lines.size,
    })).reasons

    expect (string, found.keys().sorted().map(line => lines[line - 1]))
      == (string, lines[..fillings.size].list())
  }
}

test "a variable may be named as another language's keyword" {
  check_reasons(
    """
      const char = word[0];  // declares char
      const long = at.lng;   // declares long
      «show(char, long);»
      """,
    language: :javascript,
  )
  check_reasons(
    """
      int echo = 7;          // declares echo
      «pinMode(echo, INPUT);»
      """,
    language: :cpp,
  )
}

test "the rest of the selection's own statement is followed, but isn't shown" {
  check_reasons("""
    int b = 1;             // declares b
    «int a = 2 +»
      b;
    """)
}

test "a later function that a supporting line calls is shown with the headers around it" {
  check_reasons("""
    class Main \{                   // header
      void run() \{                 // header
        unused();
        if (rules.isLate())        // header
          «print(1);»
      }
    }
    class Rules \{                  // header
      void unused() \{ }
      boolean isLate() \{ }         // declares isLate
      boolean isLate(int day) \{ }  // declares isLate
    }
    """)
}

test "a call beside a selected name isn't followed" {
  check_reasons("print(«a», f(1));\nint f(int n) \{ }")
}

test "a body brings its outer variables' declarations, but not their changes or sources" {
  check_reasons("""
    import java.util.Scanner;
    class Main \{                   // header
      static int base = 1;
      static int rate = base;      // declares rate
      static int n = 0;
      void run() \{                 // header
        rate = 2;
        «print(fee(1));»
      }
      int fee(int n) \{             // declares fee
        Scanner in = open();       // in fee

        /* Adults
           pay more. */
        return n * rate + cap();   // in fee
      }                            // in fee
    }
    class Rules \{                  // header
      int rate;
      int most;                    // declares most
      int cap() \{                  // declares cap
        return most + fee(0);      // in cap
      }                            // in cap
    }
    """)
}

test "a body's key or field isn't an outer variable of that name" {
  check_reasons(
    """
      const price = 1, a = 2;
      const total = 3;
      class Cart \{                           // header
        count = 0;                           // declares count
        sum(item) \{                          // declares sum
          return \{ total: item.price * this.count }; // in sum
        }                                    // in sum
      }
      «show(cart.sum(1));»
      """,
    language: :javascript,
  )
}

test "a PHP body brings the line that makes a global, and a field's" {
  check_reasons(
    """
      class Shop \{                 // header
        private $rate;             // declares $rate
        function fee() \{           // declares fee
          global $count;           // in fee
          $count += $this->rate;   // in fee
          return $other;           // in fee
        }                          // in fee
      }
      $count = 0;                  // declares $count
      $count = 1;
      «echo $shop->fee();»
      """,
    language: :php,
  )
}

test "functions are ranked by calls away, then by their nearest call, then by their place" {
  source = """
    function deepest() \{ }
    function below() \{
    }
    function deep() \{
      deepest(); far();
    }
    function far() \{
    }
    function above() \{
      deep();
    }
    let a = far() + above();
    for (;;) \{
      a += above();
      show(a, near());
      a += below();
    }
    function near() \{
      shallow();
    }
    function shallow() \{ }
    """
  program = Program(source, :javascript)
  found = support_of(program, 15)
  expect found.bodies.map(body => body.name)
    == ["near", "below", "above", "far", "shallow", "deep", "deepest"]
}

test "a body with no braces is a body too, above or below" {
  (function, language) = each(
    ("const f = (n) =>\nn +\n1;", Language.javascript),
    ("int f(int n) =>\nn +\n1;", Language.csharp),
    ("fun f(n: Int) =\nn +\n1", Language.kotlin),
    ("val f = \{ n: Int ->\nn + 1\n}", Language.kotlin),
  )
  (source, line, header) =
    each(("{function}\nshow(f(1));", 4, 1), ("show(f(1));\n{function}", 1, 2))
  program = Program(source, language)
  found = support_of(program, line)
  expect found.ordinary == [header]
  expect found.bodies.map(body => body.lines) == [[header, header + 1, header + 2]]
}

const function_scraps = `( ) ( ) { } { } f f f( f(a) a a, ; . : :: = => -> | || < > [ ] & * "f" function func fun fn class new this super do while else constructor init extends async val`

test "functions can be gathered from any jumble of them" (picks: List<u8>, language: Language) {
  words = function_scraps.words().list().map(word => "{word} ") + ["\n", "\n  "]
  jumble = picks.map(pick => words[pick % words.size]).join("")
  for source in [jumble, "function f() \{}\nclass A \{ void f() \{}\n{jumble}"] {
    program = Program(source, language)
    for line in 1..=program.lines.size {
      found = support_of(program, line)
      expect found.bodies.all(body => body.lines.all(other => found.reasons.has(other)))
      expect found.reasons.keys().all(other => 1 <= other <= program.lines.size and other != line)
    }
  }
}
