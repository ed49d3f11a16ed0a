test "a pattern ends at a slash that's neither escaped nor in a class, and has one line" {
  expect extent_of(`/[/(]\//g.test(a)`) == Extent { size: 9 }
  expect extent_of("/ 2\n/") is none
}
