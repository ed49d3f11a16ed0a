import test_tabs
import ./code_helpers { brackets }
import ./page_helpers { ask_about_line, copied_lines, open_as, picked_after, warnings }

test "a pattern ends at a slash that's neither escaped nor in a class, and has one line" {
  expect extent_of(`/[/(]\//g.test(a)`) == Extent { size: 9 }
  expect extent_of("/ 2\n/") is none
}

test "a slash begins a pattern only where a value belongs" {
  expect brackets("s.split(/[(]/)", :javascript) == "()"
  expect brackets("return /\\)/", :javascript) == ""
  expect brackets("a / (b) / [c]", :javascript) == "()[]"
  expect brackets("a /* half */ / (b) / [c]", :javascript) == "()[]"
  expect brackets("a = // why\n /[(]/", :javascript) == ""
  expect brackets("a /* c */! / (b) / [c]", :javascript) == "()[]"
  expect brackets("i++ / (b / 2)", :javascript) == "()"
  expect brackets(`<b>a</b>{c}<i>d</i>`, :javascript) == `{}`
  expect brackets("if (a) f(b) /(c)/ 2", :javascript) == "()()()"
  expect brackets("<a b=\{c}\n/>\{d}\n/ \{e}</a>", :javascript) == `{}{}{}`
}

test "a pattern may begin a statement" {
  expect brackets("if (ok) /[(]/.test(s)", :javascript) == "()()"
  expect brackets("\{}\n/[(]/.test(s)", :javascript) == `{}()`
}

test "a pattern in a template's hole doesn't end the template, or keep it open" {
  expect brackets("g(`$\{u.replace(/\\//g, 1)}`)\n}\nh[`:(`]", :javascript) == "()}[]"
  expect brackets("f[`$\{xs.map(x => `1) $\{x.replace(/\"/g, 1)}`)}`]", :javascript) == "[]"
}

// JavaScript lets a variable have any of the first names, and a field or a method have any at all.
const variable_names =
  "a from of as async await yield let static get type".words().list().map(it => "{it}")

const field_names = variable_names
  + "new in case do else return throw typeof delete import extends if for while".words()
    .list()
    .map(it => "{it}")

// What may follow a value and leave a value, with a ~ for a name.
const suffixes = [".~", "?.~", ".#~", ".~(b)", "!", "[0]", "(b)", " /* c */"]

// Where a division may stand, at the ~. Each has a later slash, which could end a pattern.
const sums = ["c = (~) * 100; // 1) d", "f[~, b / 2]", "g(`$\{(~)}/$\{`)`}`)"]

type Suffixes = List<(u8, u8)> where it.size <= 3

test "whatever is divided, the code is cut just as if it were multiplied" (steps: Suffixes) {
  set_time_limit(120s)
  tail = steps
    .map(
      ((suffix, name)) => suffixes[suffix % suffixes.size].replace(
        "~",
        field_names[name % field_names.size],
      )
    )
    .join("")
  for name in variable_names {
    for sign in [" / ", "/", " /= "] {
      for sum in sums {
        (source, product) = (
          sum.replace("~", "{name}{tail}{sign}n"),
          sum.replace("~", "{name}{tail}{sign.replace("/", "*")}n"),
        )
        expect (source, cuts(source)) == (source, cuts(product))
      }
    }
  }
}

fn cuts(source: Str) -> List<(tokens.Kind, Int, Int)> {
  tokens.scan(source, :javascript).map(token => (token.kind, token.start, token.end))
}

const dividing = """
  const from = 200;
  const to = 800;
  const rate = (from / to) * 100; // step 1) share
  console.log(rate);
  """

test "a variable named from is divided like any other" with test_tabs {
  expect picked_after(2, open_as("JavaScript", dividing), 3, "from") == "( from / to )"
  tab = open_as("JavaScript", dividing.replace("step 1) share", "percent"))
  expect warnings(tab) == []
  ask_about_line(tab, 4)
  expect copied_lines(tab) == [1, 2, 3, 4]
}

test "a slash after a field that's named as a keyword divides" with test_tabs {
  tab = open_as("JavaScript", "const share = (stats.new / stats.all) * 100; // 1) percent")
  expect picked_after(3, tab, 1, "all") == "( stats . new / stats . all )"
}

test "a slash after a value with TypeScript's ! divides" with test_tabs {
  tab = open_as("JavaScript", "const share = (score! / n) * 100; // 1) percent")
  expect picked_after(2, tab, 1, "n") == "( score ! / n )"
}

test "a slash after return begins a pattern, whose bracket gets no warning" with test_tabs {
  expect warnings(open_as("JavaScript", "function f(s) \{\n  return /[(]/.test(s);\n}")) == []
}
