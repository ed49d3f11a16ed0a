// Programs that students asked about, from pasting them to copying the message.
import test_tabs { css }
import ./page_helpers { ask_about, ask_about_line, copied_lines, open_with, picked, tap }

with test_tabs

test "a CSS variable comes from another rule" {
  code = """
    :root \{
      --green: #0b5c40;
      --gap: 1rem;
      --link: var(--green);
    }
    a \{
      margin: var(--gap);
      color: var(--link);
    }
    """
  expect copied_lines(ask_about(8, code)) == [1, 2, 4, 6, 8]
}

const quiz = """
  <!DOCTYPE html>
  <p>a) Lagos</p>
  <p>b) Abuja</p>
  <script>
  let score = 0;
  function pick(answer) \{
    alert(score + answer);
  }
  </script>
  """

test "a bracket in a web page's text is no slip" {
  tab = open_with(quiz)
  expect tab.count(css(".alert")) == 0 and tab.value("Language") == "javascript"
  ask_about_line(tab, 7)
  expect copied_lines(tab) == [5, 6, 7]
}

test "a slip in a web page's script is still found" {
  tab = open_with(quiz.replace("}\n", ""))
  expect tab.has_text(css(".alert"), `The { on line 6 seems to have no partner.`)
}

test "a web page's text can be selected, by its words and its lines" {
  tab = open_with(quiz)
  for expected in ["Lagos", "<p> a) Lagos </p>"] {
    tap(tab, 2, "Lagos")
    expect picked(tab) == expected
  }

  ask_about_line(tab, 3)
  expect copied_lines(tab) == [3]
}
