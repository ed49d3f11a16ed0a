import ./code_helpers { read_of_a, small_code }

test "only a line that wouldn't otherwise be shown is pinned" {
  var draft = Draft { code: small_code, anchor: :token(read_of_a) }
  draft.remove_line(1)
  draft.add_line(Program(small_code, :c), 1)
  draft.add_line(Program(small_code, :c), 2)
  expect draft.added == [2] and draft.removed.is_empty()
}
