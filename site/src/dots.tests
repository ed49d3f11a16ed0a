import ./tokens

// What each way of asking says of the last word.
fn answers(source: Str) -> (Bool, Bool, Bool) {
  all = tokens.scan(source, :javascript)
  code = all.filter(token => token.kind != :comment)
  at = code.size - 1
  (is_member(code, at), dot_before(code, at) is not none, names_field(all, all.size - 1))
}

test "the ways to ask whether a word follows a dot differ only over a private name" {
  expect answers(each("a.b", "a?.b", "a->b", "a::b", "a. /* c */ b")) == (true, true, true)
  expect answers(each("b", "a + b", "...b")) == (false, false, false)
  expect answers("a.#b") == (false, true, true)
  expect answers("#b") == (false, false, true)
}
