// prose.tests generates wrapped attributes too, among the other strings that run over line ends.
import test_tabs
import ./code_helpers { brackets }
import ./page_helpers { open_as, picked_after, warnings }

test "an apostrophe that opens no string hides no brackets" {
  expect brackets(`<p>Don't {go}</p>`, :javascript) == `{}`
  expect brackets(`<p>{name}'s {go}</p>`, :javascript) == `{}{}`
  expect brackets(`<p>Don’t {name}’s {go}</p>`, :javascript) == `{}{}`
  expect brackets(`<b>Ada</b>’s {go}`, :javascript) == `{}`
  expect brackets("fn f<'a>(x: &'a str)", :rust) == "()"
  expect brackets("<p>it's :(</p><?php f(); ?> it's [", :php) == "()"
}

test "a JSX attribute's string may run over a line end" with test_tabs {
  tab = open_as(
    "JavaScript",
    """
      const box = (
        <input value=\{name} placeholder="Type:
          1) your name" />
      );
      """,
  )
  expect warnings(tab) == []
  expect picked_after(3, tab, 2, "name")
    == `( < input value = { name } placeholder = "Type: 1) your name" / > )`
}
