// Whatever the HTML around a script or a style holds, it counts for nothing.
import test_tabs { css }
import ./code_helpers { brackets }
import ./guess
import ./page_helpers {
  ask_about_line, copied_lines, open_as, open_with, picked, picked_after, tap, warnings,
}
import ./program { Program }
import ./selection
import ./tokens

// The places for a ~ in HTML.
const html = [
  "~", "<p>a~ b~</p>\n", "<li>printf~ it~s</li>", `<a href="~" title='~'>`, "<b ~>", "\n  ~\n",
  "<!-- <script>~ -->", "<scripts>~", "1 < 2~", `<i title="<style>">~`, "see http://a.ng/~ /* ~",
]

const marks = ["(", ")", "[", "]", `{`, "}", `"`, "'", "`"]

table Element  | opener: Str                     | code: Str                       | closer: Str {
  script       | "<script>"                      | "\nif (a) \{\n  f('<b>');\n}\n" | "</script>"
  capitals     | `<SCRIPT type="module">`        | "g[0] // (it's"                 | "</SCRIPT >"
  with_handler | `<script onload="a > b && f(">` | "h(`<style>)`)"                 | "</script>"
  linked       | "<script\n  src='a.js'>"        | ""                              | "</script>"
  style        | "<style>"                       | `p:not(.a) { color: red }`      | "</style>"
}

type Piece = text(place: u8, mark: u8) | code(Element)
type Pieces = List<Piece> where it.size <= 12

const starts = ["<!DOCTYPE html>", "\n  <html>", "<!-- a.html -->\n<P>", "\u{feff}<div>"]

test "only the brackets and quotes in a page's scripts and styles count" (
  start: u8,
  before: Pieces,
  element: Element,
  after: Pieces,
) {
  var noisy: Text = starts[start % starts.size]
  var quiet = copy noisy, code = ""
  for piece in before + [Piece.code(element)] + after {
    match piece {
      :text(place, mark) => {
        noisy += html[place % html.size].replace("~", marks[mark % marks.size])
        quiet += html[place % html.size].replace("~", "%")
      }
      :code(it) => {
        noisy += "{it.opener}{it.code}{it.closer}"
        quiet += "{it.opener}{it.code}{it.closer}"
        code += "{it.code}\n"
      }
    }
  }

  language = guess.language_of(noisy)
  expect language == guess.language_of(quiet)
  (program, plain) = (Program(noisy, language), Program(quiet, language))
  expect (noisy, program.slip()) == (noisy, none)
  expect brackets(noisy, language) == brackets(code, language)

  // Selections are worked out from the outline alone.
  expect program.outline == plain.outline
}

// Pieces of CSS, sound or broken, that other languages would read in their own way.
const style_scraps = [
  `.a-b {`,
  `a:not(.b) {`,
  "}",
  "}",
  "\n",
  "\n  ",
  "color: #0b5c40;",
  "top: calc(100% / 3);",
  "/* 1) a */",
  "src: url(https://a.ng/b.png);",
  "grid-area: 1 / 2 / 3;",
  "--gap: 1rem;",
  "margin: var(--gap);",
  `content: "(";`,
  `content: "$\{";`,
  "@media (min-width: 40em)",
  "(",
  ")",
  "[",
  "'",
  "`",
  "/*",
  "//",
  "#region",
  "if",
  "else",
  "class",
]

// Sound scripts, whose indents would mislead if their braces were counted with a style's.
const scripts = ["let a = /[(]/; // 2) b", "  if (a) \{\n  f();\n}", "if (a) \{\n  f(); }"]

type Scraps = List<u8> where it.size <= 16

// The widths of each token from `start` up to `end`, apart from the whole of the code.
fn widths(program: Program, start: Int, end: Int) -> List<List<Text>> {
  program.tokens.filter(token => start <= token.start < end).map(token => {
    selection.ladder(program.outline, selection.span_of(token))
      .filter(rung => rung.level != :everything)
      .map(rung => "{program.source[rung.span.start..rung.span.end]}")
  })
}

test "a style selects and warns just as it does alone, whatever the page's language" (
  picks: Scraps,
  script: u8,
  language: Language,
) {
  set_time_limit(120s)
  style = "p " + picks.map(pick => "{style_scraps[pick % style_scraps.size]} ").join("") + "p"
  alone = Program(style, :css)

  // PHP has its own rule, and only JavaScript has patterns.
  for reading in [Language.javascript, if language == :php { :css } else { language }] {
    code = scripts[max(Int(script) % scripts.size, if reading == :javascript { 0 } else { 1 })]
    (before, after) =
      ("<script>\n{code}\n</script>\n<style>\n", "</style>\n<script>\n{code}\n</script>")
    page = Program(before + style + after, reading)
    expect (style, widths(page, before.size, before.size + style.size))
      == (style, widths(alone, 0, style.size))
    expect (style, page.slip()?.start)
      == (style, alone.slip().map(slip => before.size + slip.start))
  }
}

test "a style's last statement doesn't run on into the HTML" {
  page = Program("<style>a; else</style>", :javascript)
  expect widths(page, 10, 14) == [["else"]]
}

test "a page with only a style is guessed by its properties, whatever their names begin with" {
  property = each("color", "background-color", "-webkit-margin")
  expect guess.language_of("<style>.val-a \{ {property}: 0 }</style>") == :css
}

test "code that isn't a page with a script or a style is read as code all through" {
  source = each(`<p>a) {b}</p>`, `f(<style>{a}</style>, "<script>")`, `<p style="top: 0">a)</p>`)
  expect tokens.scan(source, :javascript).all(token => token.kind != :html)
}

test "a page with PHP in it is still guessed and read as PHP" {
  source = "<p>a) it's</p>\n<?php echo f($a, $b); ?>\n<script>g[0]</script>"
  expect guess.language_of(source) == :php and brackets(source, :php) == "()"
  expect brackets(source, :javascript) == "()[]"
}

test "a broken tag doesn't hide the script after it" {
  tag = each(`<a href="b>c</a>`, `<a href="b"`, "a <b")
  expect brackets(`<p>~<script>f("d")</script>`.replace("~", tag), :javascript) == "()"
}

test "a script's string that's left open doesn't run into the HTML" {
  program = Program("<p>\n<script>a = `b</script>\n<p>`</p>", :javascript)
  expect program.slip()?.message == "The string on line 2 is never closed."
}

const scraps = [
  "<", ">", "<p", "<script", "</script", "<style>", "</style>", "<!--", "-->", "<?", "?>", "=", `"`,
  "'", "(", `{`, "}", "if (a)", "case 1:", " ", "\n", "\u{a0}", "“", "/",
]

test "any jumble of HTML is cut between its characters, and loses none" (
  picks: List<u8>,
  language: Language,
) {
  program = Program("<p>" + picks.map(pick => "{scraps[pick % scraps.size]}").join(""), language)
  var at = 0
  for token in program.tokens {
    expect program.source[at..token.start].is_blank() and program.source.is_boundary(token.end)
    at = token.end
  }

  expect program.source[at..].is_blank()
}

const quiz = """
  <!DOCTYPE html>
  <p>a) Lagos</p>
  <p>b) Abuja</p>
  <script>
  let score = 0;
  function pick(answer) \{
    alert(score + answer);
  }
  </script>
  """

test "a bracket in a web page's text is no slip" with test_tabs {
  tab = open_with(quiz)
  expect tab.count(css(".alert")) == 0 and tab.value("Language") == "javascript"
  ask_about_line(tab, 7)
  expect copied_lines(tab) == [5, 6, 7]
}

test "a slip in a web page's script is still found" with test_tabs {
  tab = open_with(quiz.replace("}\n", ""))
  expect tab.has_text(css(".alert"), `The { on line 6 seems to have no partner.`)
}

test "a web page's text can be selected, by its words and its lines" with test_tabs {
  tab = open_with(quiz)
  for expected in ["Lagos", "<p> a) Lagos </p>"] {
    tap(tab, 2, "Lagos")
    expect picked(tab) == expected
  }

  ask_about_line(tab, 3)
  expect copied_lines(tab) == [3]
}

const styled = """
  <style>
  .col \{ width: calc(100% / 3); /* 1) three columns */ }
  .top \{ background: url(https://example.com/a.png); }
  </style>
  <script>let a = 1; // 2) one
  </script>
  """

test "a page's style is read as CSS, though it has a script" with test_tabs {
  tab = open_as("JavaScript", styled)
  expect warnings(tab) == []
  expect picked_after(2, tab, 2, "calc") == "calc ( 100 % / 3 )"
  expect picked_after(2, tab, 3, "url") == "url ( https : / / example . com / a . png )"
}
