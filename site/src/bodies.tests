// Programs whose mistake is in a function, from pasting them to copying the message.
import test_tabs { BrowserTab, css, open_tab }
import ./page_helpers { ask_about, copied_at, copied_lines, open_with }

with test_tabs

const averaging = """
  public class Main \{
    public static void main(String[] args) \{
      int[] scores = \{70, 45, 62};
      double avg = average(scores);
      System.out.println(avg);
    }
    static double average(int[] xs) \{
      int sum = 0;

      // add them up
      for (int x : xs) sum += x;
      return sum / xs.length;
    }
  }
  """

test "a called function comes with its body, which is cut whole" {
  tab = ask_about(5, averaging)
  expect copied_lines(tab) == [1, 2, 3, 4, 5, 7, 8, 11, 12, 13]
  expect tab.texts(css(".choice small"))[4..]
    == ["selected", "declares average", "in average", "in average", "in average", "in average"]
  expect copied_at(tab, 8) == [1, 2, 3, 4, 5, 7]
}

test "a function that's cut is named, and Make room brings it back" {
  tab = ask_about(5, averaging)
  expect not tab.is_visible("Make room") and tab.count(css(".cut-functions")) == 0
  tab.type(css("#limit"), "8")
  expect tab.texts(css(".limit small"))
    == ["4 distant lines were cut to fit.", "Function cut: average"]
  tab.click("Make room")
  expect tab.is_visible("At most 9 lines") and tab.is_visible("Nothing had to be cut.")
  expect not tab.is_visible("Make room")
  expect copied_lines(tab) == [1, 2, 3, 4, 5, 7, 8, 11, 12, 13]
}

test "Make room stops at 40, though a longer function is still cut" {
  tab = ask_about(1, "f();\nfunction f() \{\n{"g();\n".repeat(39)}}")
  tab.click("Make room")
  expect tab.is_visible("At most 40 lines") and tab.is_visible("Function cut: f")
  expect not tab.is_visible("Make room") and copied_lines(tab) == [1, 2]
}

test "a body's lines turn green" {
  tab = open_with(averaging)
  tab.click("Line 5")
  expect tab.texts(css(".line.supporting .line-number"))
    == ["1", "2", "3", "4", "7", "8", "11", "12", "13"]
  expect tab.texts(css(".key")) == ["Selected line 5", "9 supporting lines"]
}

const arranging = """
  #include <stdio.h>
  void swap(int x, int y) \{
    int t = x;
    x = y;
    y = t;
  }
  void arrange(int a[]) \{
    if (a[0] > a[1]) swap(a[0], a[1]);
  }
  int main() \{
    int marks[] = \{70, 45};
    arrange(marks);
    printf("%d", marks[0]);
  }
  """

test "a call may change what it's passed, and the functions that it calls come in turn" {
  tab = ask_about(13, arranging)
  expect copied_lines(tab) == [2, 3, 4, 5, 6, 7, 8, 9, 10, 11, 12, 13]
  expect copied_at(tab, 9) == [7, 8, 9, 10, 11, 12, 13]
  expect copied_at(tab, 5) == [7, 10, 11, 12, 13]
}

const scoring = """
  public class Main \{
    public static void main(String[] args) \{
      Student s = new Student();
      s.setScore(40);
      System.out.println(s.getScore());
    }
  }
  class Student \{
    int score;
    void setScore(int score) \{ score = score; }
    int getScore() \{ return score; }
    void greet() \{ System.out.println("Hi"); }
  }
  """

test "a method may change its object, and one that isn't called is left out" {
  expect copied_lines(ask_about(5, scoring)) == [1, 2, 3, 4, 5, 8, 9, 10, 11]
}

const recursing = """
  const fact = (n) => \{
    if (n == 0) return 0;
    const rest = fact(n - 1);
    return n * rest;
  };
  function unused() \{
    return 1;
  }
  console.log("unused()", fact(5));
  """

test "a function that calls itself comes once, and one that a string names doesn't come" {
  expect copied_lines(ask_about(9, recursing)) == [1, 2, 3, 4, 5, 9]
}

test "a selection in a function that calls itself brings the rest of it" {
  expect copied_lines(ask_about(4, recursing)) == [1, 2, 3, 4, 5]
}

const big_and_small = """
  function big(x) \{
    x = x + 1;
    x = x * 2;
    return x;
  }
  function small(y) \{
    return y - 1;
  }
  const a = small(1);
  const b = big(2);
  console.log(a + b);
  """

test "once a function is cut, so is a more distant one that would fit" {
  tab = ask_about(11, big_and_small)
  expect copied_lines(tab) == [1, 2, 3, 4, 5, 6, 7, 8, 9, 10, 11]
  expect copied_at(tab, 7) == [1, 6, 9, 10, 11]
  expect tab.is_visible("Functions cut: big, small")
  expect copied_at(tab, 8) == [1, 2, 3, 4, 5, 6, 9, 10, 11]
  expect tab.is_visible("Function cut: small")
}

test "a body's line is ticked and unticked like any other" {
  tab = ask_about(5, averaging)
  tab.click(css("#keep-8"))
  expect copied_at(tab, 8) == [1, 2, 3, 4, 5, 7, 11, 12, 13]
  expect copied_at(tab, 6) == [1, 2, 3, 4, 5, 7]
  tab.click(css("#keep-12"))
  expect copied_lines(tab) == [2, 3, 4, 5, 7, 12]
}

fn tick(tab: BrowserTab, name: Str) { tab.click(css(".function-choice code", text: name)) }

test "a function's tick takes out all of its lines, and puts them back" {
  tab = ask_about(11, big_and_small)
  tab.type(css("#limit"), "8")
  expect tab.texts(css(".function-choice")) == ["big lines 1-5", "small lines 6-8, cut to fit"]
  tick(tab, "big")
  expect copied_lines(tab) == [6, 7, 8, 9, 10, 11]
  expect not tab.is_checked("big lines 1-5") and tab.is_checked("small lines 6-8")
  expect tab.count(css(".cut-functions")) == 0 and not tab.is_checked(css("#keep-2"))
  tab.reload()
  tick(tab, "big")
  expect copied_lines(tab) == [1, 2, 3, 4, 5, 6, 9, 10, 11] and tab.is_disabled("Reset")
}

test "a cut function that's ticked comes whole, and pushes out no ordinary line" {
  tab = ask_about(5, averaging)
  expect copied_at(tab, 4) == [3, 4, 5, 7]
  tick(tab, "average")
  expect copied_lines(tab) == [3, 4, 5, 7, 8, 11, 12, 13]
  expect tab.is_visible("It's longer, since lines you chose always stay.")
  tab.click(css("#keep-11"))
  expect copied_lines(tab) == [3, 4, 5, 7, 8, 12, 13] and not tab.is_checked("average lines 7-13")
  tab.click("Reset")
  expect copied_lines(tab) == [3, 4, 5, 7]
}

test "a declaration goes with the last function that needs it" {
  tab = ask_about(8, """
    const rate = 2;
    function fee() \{
      return rate;
    }
    function tax() \{
      return rate;
    }
    show(fee() + tax());
    """)
  tick(tab, "fee")
  expect copied_lines(tab) == [1, 5, 6, 7, 8]
  expect copied_at(tab, 3) == [5, 8] and tab.is_visible("Function cut: tax")
  tick(tab, "tax")
  tick(tab, "tax")
  expect copied_at(tab, 12) == [8]
}

test "the functions and Make room fit a phone, however long their names are" {
  name = "calculate{"AverageScore".repeat(5)}"
  tab = ask_about(5, averaging.replace("average", name))
  tab.resize(360, 740)
  tab.type(css("#limit"), "8")
  expect tab.is_visible("Make room") and tab.is_visible("Function cut: {name}")
  for part in ["html", ".limit", ".functions"] { expect not tab.overflows_horizontally(css(part)) }
}

test "a draft that was saved before functions had ticks still opens" {
  tab = open_tab("/")
  saved = `{"code":"f();\nfunction f() {\ng();\n}","anchor":{"lines":{"first":1,"last":1}},"rung":0,"limit":9,"added":[],"removed":[3]}`
  tab.store(:local, "draft", saved)
  tab.visit("/?step=ask")
  expect copied_lines(tab) == [1, 2, 4] and tab.is_visible("At most 9 lines")
}
