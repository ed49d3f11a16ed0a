import test_tabs { css, open_tab }

with test_tabs

test "pasted code has its language guessed, which can be corrected" {
  tab = open_tab("/")
  expect tab.is_disabled("Select a part")
  tab.type("Your code", "System.out.println(1);")
  expect tab.value(css("select")) == "java" and not tab.is_disabled("Select a part")
  tab.type(css("select"), "Kotlin")
  tab.type("Your code", "System.out.println(2);")
  expect tab.value(css("select")) == "kotlin"
  tab.type("Your code", "")
  tab.type("Your code", "echo $a;")
  expect tab.value(css("select")) == "php"
}

test "the examples are offered only while there's no code to lose" {
  tab = open_tab("/")
  expect tab.is_visible("A GPA that's too low")
  tab.type("Your code", "a")
  expect not tab.is_visible("A GPA that's too low")
}
