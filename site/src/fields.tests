// What's gathered for a tap on a field's name.
import test_tabs { css }
import ./helpers { copied_lines, open_as, picked, tap }

test "a tap on a field's name gathers its assignments, and selects just that word" with test_tabs {
  tab = open_as(
    "JavaScript",
    """
      const student = \{};
      student.score = "50";
      student.score += 5;
      console.log(student.score);
      """,
  )
  tap(tab, 4, "score")
  expect picked(tab) == "score"
  tab.click("Ask about this")
  expect copied_lines(tab) == [1, 2, 3, 4]
  expect tab.texts(css("aside .bubble p")) == ["See `score` on line 4 (JavaScript):"]
}

test "so does a tap on a name after an arrow" with test_tabs {
  tab = open_as(
    "C",
    """
      int main() \{
        struct pupil *p = make();
        int other = 1;
        p->age = 3;
        printf("%d", p->age);
      }
      """,
  )
  tap(tab, 5, "age")
  tab.click("Ask about this")
  expect copied_lines(tab) == [1, 2, 4, 5]
}
