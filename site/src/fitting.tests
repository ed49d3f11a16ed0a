// The lines that are shown, out of ten.
fn lines_for(wishes: Wishes, shares: [List<Int>], free: Set<Int>) -> List<Int> {
  fates = fit(10, wishes, BodyWishes { shares: shares.list() }, free)
  List.filled_by(10, index => Int(index) + 1).filter(line => fates[line - 1].is_shown)
}

// Lines 7 and 8 are selected.
fn shown(limit: Int, added: List<Int> = [], supporting: List<Int> = [5, 1, 3]) -> List<Int> {
  wishes = Wishes { selected: Lines { first: 7, last: 8 }, added, supporting, limit }
  lines_for(wishes, [], Set())
}

test "the farthest supporting line goes first, and the selected lines never go" {
  expect shown(each(5, 99)) == [1, 3, 5, 7, 8]
  expect shown(4) == [3, 5, 7, 8]
  expect shown(3) == [5, 7, 8]
  expect shown(each(2, 1, 0)) == [7, 8]
}

test "a line that's added by hand stays, and takes a supporting line's room" {
  expect shown(4, added: [1]) == [1, 5, 7, 8]
  expect shown(1, added: [2, 10]) == [2, 7, 8, 10]
}

test "distance is counted from the nearest selected line, and at a tie the earlier line stays" {
  supporting: List<Int> = [10, 9, 5, 4]
  expect shown(3, supporting: supporting) == [7, 8, 9]
  expect shown(4, supporting: supporting) == [5, 7, 8, 9]
  expect shown(5, supporting: supporting) == [5, 7, 8, 9, 10]
}

// Line 7 is selected, and lines 6 and 1 support it.
fn shown_with(shares: [List<Int>], limit: Int) -> List<Int> {
  wishes = Wishes { selected: Lines { first: 7, last: 7 }, added: [], supporting: [6, 1], limit }
  lines_for(wishes, shares, Set())
}

test "a share is cut whole, with every more distant one, before any ordinary line is" {
  shares: List<List<Int>> = [[8, 9], [2]]
  expect shown_with(shares, 6) == [1, 2, 6, 7, 8, 9]
  expect shown_with(shares, 5) == [1, 6, 7, 8, 9]
  expect shown_with(shares, each(4, 3)) == [1, 6, 7]
  expect shown_with(shares, 2) == [6, 7]
}

// As above, but lines 5, 3 and 2 support it, and lines 5, 2 and 9 are free.
fn shown_with_free(limit: Int, shares: [List<Int>] = [], added: List<Int> = []) -> List<Int> {
  wishes = Wishes { selected: Lines { first: 7, last: 7 }, added, supporting: [5, 3, 2], limit }
  lines_for(wishes, shares, Set.of([5, 2, 9]))
}

test "a free line stays in a full message, but not past a line that's cut, or over the limit" {
  expect shown_with_free(2) == [2, 3, 5, 7]
  expect shown_with_free(1) == [5, 7]
  expect shown_with_free(1, added: [10]) == [7, 10]
}

test "a share of free lines needs no room, but doesn't bring back a line that was too distant" {
  expect shown_with_free(1, shares: [[9]]) == [5, 7, 9]
  expect shown_with_free(1, shares: [[2, 9]]) == [5, 7]
  expect shown_with_free(1, shares: [[8], [9]]) == [5, 7]
}

test "a line that two functions need is counted once" {
  expect shown_with([[1, 2, 3], [2, 4]], 6) == [1, 2, 3, 4, 6, 7]
}
