test "a bracket line has a bracket, and nothing else but commas, semicolons and space" {
  expect has_only_brackets(each(`{`, "};", "});", "],", "(", "\t } , [ ] ", "\u{a0}\u{a0}}"))
  expect not has_only_brackets(each(`} else {`, "} // end", "", "  ", ";", ",", ">", "}.", "(ọ)"))
}

test "bracket lines are found by their numbers" {
  expect find(["f()", `{`, "", "g();", "}"]).keys() == [2, 5]
}
