import test_tabs
import ./code_helpers { brackets }
import ./page_helpers { ask_about_line, copied_lines, open_as, picked_after, warnings }

test "PHP's text runs from a closing tag through the next opening one" {
  expect tokens.scan("?> it's <?php a", :php).map(it => (it.kind, it.end))[0] == (:markup, 13)
}

test "after a comment, only a < begins a PHP file's text" {
  expect tokens.scan("/* a */ <p>it's", :php).map(it => it.kind) == [:comment, :markup]
  expect tokens.scan("/* a */ b", :php).map(it => it.kind) == [:comment, :word]
}

test "a heredoc at the very start isn't taken for HTML" {
  expect brackets("<<<A\n(\nA; f[0]", :php) == "[]"
}

type Scraps = List<u8> where it.size <= 16

const text_scraps = [
  "Hello",
  "it's",
  "the pupils' fees",
  "'Tis",
  `say "pay`,
  `5" nails`,
  "(",
  ")",
  `{`,
  "]",
  "\n",
  "$5",
  "for",
  "&nbsp;",
  "see http://a.ng/",
  "item #1",
  "src/*.php",
  "<p>",
  "“",
  "a `",
]

const php_bodies = [
  "<?php\necho 'Step 1) pay', \"a]\"; // it's",
  `<?= f("Step 1)", 'a') ?> it's (`,
  "<? /* ( */ f(); ?>\n<?php g();",
]

test "whatever text a PHP file begins with is one piece, and the rest is read as it is alone" (
  picks: Scraps,
  has_mark: Bool,
) {
  words = picks.map(pick => "{text_scraps[pick % text_scraps.size]} ").join("")
  text = (if has_mark { "\u{feff}" } else { "" }) + words
  for body in php_bodies {
    source = text + body
    found = tokens.scan(source, :php).map(it => (it.kind, it.end - text.size, it.is_closed))
    expect (source, found)
      == (source, tokens.scan(body, :php).map(it => (it.kind, it.end, it.is_closed)))
  }
}

// Lines of PHP that may be pasted with no opening tag, though they have one at the ~.
const tagless_lines = [
  "$a = 5;",
  "echo '~';",
  `f("~ a ?>", 1);`,
  "// it needs ~",
  "# it's ~",
  "/* it's\n~ */",
  "$a = $b ? 'c, ' : '~';",
  "$a = <<<A\n~\nA;",
  "$a = '\n~ b';",
  `if ($a) { // ~` + "\n}",
  "case '~':",
  `print "~" . $a;`,
  "f($a, // ~\n$b);",
  "require 'a.php';",
]

test "PHP with no opening tag is code, even if a string or a comment has one" (picks: Scraps) {
  form = picks.map(pick => "{tagless_lines[pick % tagless_lines.size]}\n").join("")
  for ending in ["", "?> it's <?php f();"] {
    source = form.replace("~", "<?php") + ending
    plain = form.replace("~", "a tag") + ending
    expect (source, tokens.scan(source, :php)) == (source, tokens.scan(plain, :php))
    expect tokens.scan(source, :php).count(it => it.kind == :markup)
      == if ending == "" { 0 } else { 1 }
  }
}

test "a byte order mark doesn't hide the tag that a file with no PHP begins with" {
  expect tokens.scan("\u{feff}\n<p>it's (</p>", :php).map(it => it.kind) == [:markup]
}

test "the text that a PHP file begins with is one piece" with test_tabs {
  text = each("Hello (it's due):", "\u{feff}<p>Hello (it's due):</p>")
  tab = open_as("PHP", "{text}\n<?php\necho 'Step 1) pay';")
  expect warnings(tab) == []
  expect picked_after(1, tab, 3, "'Step 1) pay'") == "'Step 1) pay'"
}

test "a line of PHP with no opening tag brings the lines that it depends on" with test_tabs {
  tab = open_as("PHP", "$fee = 5;\necho $fee;")
  ask_about_line(tab, 2)
  expect copied_lines(tab) == [1, 2]
}
