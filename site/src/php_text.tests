test "PHP's text runs from a closing tag through the next opening one" {
  expect tokens.scan("?> it's <?php a", :php).map(it => (it.kind, it.end))[0] == (:markup, 13)
}

test "after a comment, only a < begins a PHP file's text" {
  expect tokens.scan("/* a */ <p>it's", :php).map(it => it.kind) == [:comment, :markup]
  expect tokens.scan("/* a */ b", :php).map(it => it.kind) == [:comment, :word]
}
