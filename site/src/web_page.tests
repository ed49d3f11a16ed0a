// Whatever the HTML around a script or a style holds, it counts for nothing.
import ./guess
import ./language { Language }
import ./program { Program }
import ./tokens

// The places for a ~ in HTML.
const html = [
  "~", "<p>a~ b~</p>\n", "<li>printf~ it~s</li>", `<a href="~" title='~'>`, "<b ~>", "\n  ~\n",
  "<!-- <script>~ -->", "<scripts>~", "1 < 2~", `<i title="<style>">~`, "see http://a.ng/~ /* ~",
]

const marks = ["(", ")", "[", "]", `{`, "}", `"`, "'", "`"]

table Element  | opener: Str                     | code: Str                       | closer: Str {
  script       | "<script>"                      | "\nif (a) \{\n  f('<b>');\n}\n" | "</script>"
  capitals     | `<SCRIPT type="module">`        | "g[0] // (it's"                 | "</SCRIPT >"
  with_handler | `<script onload="a > b && f(">` | "h(`<style>)`)"                 | "</script>"
  linked       | "<script\n  src='a.js'>"        | ""                              | "</script>"
  style        | "<style>"                       | `p:not(.a) { color: red }`      | "</style>"
}

type Piece = text(place: u8, mark: u8) | code(Element)
type Pieces = List<Piece> where it.size <= 12

const starts = ["<!DOCTYPE html>", "\n  <html>", "<!-- a.html -->\n<P>", "\u{feff}<div>"]

fn brackets(source: Str, language: Language) -> List<Text> {
  tokens.scan(source, language).filter(it => it.kind is :open(_) | :close(_)).map(it => it.text)
}

test "only the brackets and quotes in a page's scripts and styles count" (
  start: u8,
  before: Pieces,
  element: Element,
  after: Pieces,
) {
  var noisy: Text = starts[start % starts.size]
  var quiet = copy noisy, code = ""
  for piece in before + [Piece.code(element)] + after {
    match piece {
      :text(place, mark) => {
        noisy += html[place % html.size].replace("~", marks[mark % marks.size])
        quiet += html[place % html.size].replace("~", "%")
      }
      :code(it) => {
        noisy += "{it.opener}{it.code}{it.closer}"
        quiet += "{it.opener}{it.code}{it.closer}"
        code += "{it.code}\n"
      }
    }
  }

  language = guess.language_of(noisy)
  expect language == guess.language_of(quiet)
  (parsed, plain) = (Program(noisy, language), Program(quiet, language))
  expect (noisy, parsed.slip()) == (noisy, none)
  expect brackets(noisy, language) == brackets(code, language)

  // Selections are worked out from the outline alone.
  expect parsed.outline == plain.outline
}

test "code that isn't a page with a script or a style is read as code all through" {
  source = each(`<p>a) {b}</p>`, `f(<style>{a}</style>, "<script>")`, `<p style="top: 0">a)</p>`)
  expect tokens.scan(source, :javascript).all(token => token.kind != :html)
}

test "a page with PHP in it is still guessed and read as PHP" {
  source = "<p>a) it's</p>\n<?php echo f($a, $b); ?>\n<script>g[0]</script>"
  expect guess.language_of(source) == :php and brackets(source, :php) == ["(", ")"]
  expect brackets(source, :javascript) == ["(", ")", "[", "]"]
}

test "a broken tag doesn't hide the script after it" {
  tag = each(`<a href="b>c</a>`, `<a href="b"`, "a <b")
  expect brackets(`<p>~<script>f("d")</script>`.replace("~", tag), :javascript) == ["(", ")"]
}

test "a script's string that's left open doesn't run into the HTML" {
  parsed = Program("<p>\n<script>a = `b</script>\n<p>`</p>", :javascript)
  expect parsed.slip()?.message == "The string on line 2 is never closed."
}

const scraps = [
  "<", ">", "<p", "<script", "</script", "<style>", "</style>", "<!--", "-->", "<?", "?>", "=", `"`,
  "'", "(", `{`, "}", "if (a)", "case 1:", " ", "\n", "\u{a0}", "“", "/",
]

test "any jumble of HTML is cut between its characters, and loses none" (
  picks: List<u8>,
  language: Language,
) {
  parsed = Program("<p>" + picks.map(pick => "{scraps[pick % scraps.size]}").join(""), language)
  var at = 0
  for token in parsed.tokens {
    expect parsed.source[at..token.start].is_blank() and parsed.source.is_boundary(token.end)
    at = token.end
  }

  expect parsed.source[at..].is_blank()
}
