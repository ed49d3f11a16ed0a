// Assignments that set several things at once.
import test_tabs
import ./code_helpers { gathered_for, named }
import ./language { Language }
import ./page_helpers { ask_about, copied_lines }

// The ways to assign several things, with a ~ for the targets, and what else each allows as a
// target.
table Several | language: Language | form: Str                | special: Str {
  array       | :javascript        | "[~] = $source;"         | "[, $target = $key]"
  object      | :javascript        | `({ ~ } = $source);`     | `[$key]: { $target }`
  bare        | :go                | "~ = $source"            | "*$target"
  php_list    | :php               | "list(~) = $source;"     | "list(, $target)"
  php_array   | :php               | "[~] = $source;"         | "$key => $target"
  tuple       | :csharp            | "(~) = $source;"         | "(_, $target)"
  record      | :dart              | "(~) = $source;"         | "$key: $target"
  rust_tuple  | :rust              | "(~) = $source;"         | "[$target, ..]"
  tie         | :cpp               | "std::tie(~) = $source;" | "*$target"
}

type Target = whole | element | field | own_field | special
type Targets = List<Target> where 1 <= it.size <= 4

// What may come before and after a statement. A header is gathered, and the rest isn't.
table Setting | header: Str                | before: Str  | after: Str {
  alone       | ""                         | ""           | ""
  after_block | ""                         | `if (z) { }` | ""
  in_block    | `if ($flag) {`             | "other();"   | "}"
  bare_header | `if $flag[0] > $flag[1] {` | ""           | "}"
  no_braces   | "while ($flag)"            | ""           | ""
}

fn present(lines: [Text]) -> List<Text> { lines.filter(line => line != "") }

test "every target of an assignment is changed there, and no other name is" (targets: Targets) {
  for several in Several.all {
    dot = if several.language == :php { "->" } else { "." }
    written = List.filled_by(targets.size, place => {
      template: Text = match targets[place] {
        :whole => "$target"
        :element => "$target[$key + 1]"
        :field => "$target{dot}rows[$key]{dot}mark"
        :own_field => "$this{dot}target"
        :special => several.special
      }

      label = if several == :object and targets[place] is not :whole | :special {
        "key: "
      } else {
        ""
      }

      "{label}{template}".replace("target", "target{place}").replace("key", "key{place}")
    })

    assignment = several.form.replace("~", written.join(", "))
    for setting in Setting.all {
      body = present([
        "$flag = 1;",
        "$source = 2;",
        setting.header,
        setting.before,
        assignment,
        setting.after,
      ])
      flag: Text = if setting.header == "" { "" } else { "$flag = 1;" }
      for place, target in targets {
        name = if target == :own_field { written[place] } else { "$target{place}" }
        expect gathered_for(name, body, several.language)
          == present([flag, "$source = 2;", setting.header, assignment])
        expect gathered_for("$key{place}", body, several.language) == []
      }

      expect gathered_for("$source", body, several.language) == ["$source = 2;"]
    }
  }
}

test "a name that's made in brackets on the left is known after its statement" {
  (line, language) = each(
    ("let (x, (y, a)) = f();", Language.rust),
    (`let Point { x, y: a } = f();`, Language.rust),
    (`const { x: { y: [a] } } = f();`, Language.javascript),
    (`if (list($x, $a) = f()) { }`, Language.php),
    (`if ($a = f()) { }`, Language.php),
  )
  expect gathered_for("$a", [line], language) == [line]
}

test "a _ that throws a value away doesn't tie two lines together" {
  expect gathered_for("b", ["a, _ = f()", "b, _ = g()"], :go) == ["b, _ = g()"]
  lodash: List<Text> = [`const _ = require("lodash");`, "b = _.sum(a);"]
  expect gathered_for("b", lodash, :javascript) == lodash
}

test "a pointer in brackets is a target" {
  (line, language) = each(
    ("(*a)[i], x = 1, 2", Language.go),
    ("(*a).mark[i] = 1;", Language.c),
    ("(*a)++;", Language.c),
  )
  expect gathered_for("a", [line], language) == [line]
  expect gathered_for("i", [line, "f(*i).mark = 1;"], language) == []
}

test "a pattern's keys and default values aren't assigned" {
  expect named(:assigns, `({ a, x: b, c = x, ...d } = x); [e = x, ...f] = x`, :javascript)
    == "a b c d e f"
  expect named(:assigns, `Point { a, x: b } = x;`, :rust) == "a b"
}

test "a comma or a bracket before = doesn't always make a list of targets" {
  expect named(:assigns, "a = x, b = x; f(x, c = x); for (d = x, e = x;;) g[x][x] = x;", :c)
    == "a b c d e g"
  expect named(:assigns, `a[x, x] = 1; f(x, x) = 1; b = { [x] = 1, [x] = 2 };`, :cpp) == "a b"
  expect named(:assigns, `f(new Map<K, V>() { [x] = 1, [x] = 2 }, new { x, a = 1 });`, :csharp)
    == "a"
  expect named(:assigns, "list[x] = 1; tie[x] = 1;", :java) == "list tie"
  expect named(:assigns, `enum E { X, A = 1 }`, :c) == "A"
  expect named(:assigns, "let a: [T; N] = x; let b: &mut [T] = x;", :rust) == ""
}

test "a list of targets declares only if it says so" {
  source = "a, b, c := x, x, x\nvar d, e int = x, x\nfor i, j = x, x; x; k, l = x, x \{}"
  expect named(:declares, source, :go) == "a b c d e"
  expect named(:assigns, source, :go) == "i j k l"
  expect named(:declares, `x[x] { a, b := x }; x: c, d := x`, :go) == "a b c d"
  expect named(:declares, "var a, b, c = x, x, x", :go) == "a b c"
  expect named(:declares, "var a, b = x, c = x\nvar d, e = x, f;", :javascript) == "a b c d e f"
  expect named(:declares, "auto& [a, b] = x; tie(x, x) = x;", :cpp) == "a b"
  expect named(:declares, "(int a, var b) = x;", :csharp) == "a b"
  expect named(:declares, "val (a: Int, b: Int) = x", :kotlin) == "a b"
  expect named(:assigns, `function f({ size: n } = {}) {}`, :javascript) == ""
}

test "a swap of two elements changes their list" with test_tabs {
  code = """
    const marks = [70, 45, 62];
    for (let i = 0; i < 3; i++) \{
      if (marks[i] > marks[i + 1]) \{
        [marks[i], marks[i + 1]] = [marks[i + 1], marks[i]];
      }
    }
    console.log(marks);
    """
  expect copied_lines(ask_about(7, code)) == [1, 2, 3, 4, 7]
}

test "a name that's only an index among an assignment's targets isn't changed" with test_tabs {
  code = """
    let i = 0;
    const xs = [1, 2];
    [xs[i], xs[1]] = [5, 6];
    console.log(i);
    """
  expect copied_lines(ask_about(4, code)) == [1, 4]
}

test "Go's a, b = … changes its first target" with test_tabs {
  code = """
    package main
    func main() \{
      a, b := 0, 1
      for i := 0; i < 9; i++ \{
        a, b = b, a+b
      }
      fmt.Println(a)
    }
    """
  expect copied_lines(ask_about(7, code)) == [2, 3, 4, 5, 7]
}

test "PHP's list gives its names their values" with test_tabs {
  code = """
    <?php
    $full = $_POST["name"];
    list($first, $last) = explode(" ", $full);
    echo $first;
    """
  expect copied_lines(ask_about(4, code)) == [2, 3, 4]
}
