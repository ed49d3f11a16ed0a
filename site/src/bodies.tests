// Programs whose mistake is in a function, from pasting them to copying the message.
import test_tabs { css }
import ./helpers { ask_about, copied_at, copied_lines, open_with }

with test_tabs

const averaging = """
  public class Main \{
    public static void main(String[] args) \{
      int[] scores = \{70, 45, 62};
      double avg = average(scores);
      System.out.println(avg);
    }
    static double average(int[] xs) \{
      int sum = 0;

      // add them up
      for (int x : xs) sum += x;
      return sum / xs.length;
    }
  }
  """

test "a called function comes with its body, which is cut whole" {
  tab = ask_about(5, averaging)
  expect copied_lines(tab) == [1, 2, 3, 4, 5, 7, 8, 11, 12, 13]
  expect tab.texts(css(".choice small"))[4..]
    == ["selected", "declares average", "in average", "in average", "in average", "in average"]
  expect copied_at(tab, 9) == [1, 2, 3, 4, 5, 7]
}

test "a function that's cut is named, and Make room brings it back" {
  tab = ask_about(5, averaging)
  expect not tab.is_visible("Make room") and tab.count(css(".cut-functions")) == 0
  tab.type(css("#limit"), "9")
  expect tab.texts(css(".limit small"))
    == ["4 distant lines were cut to fit.", "Function cut: average"]
  tab.click("Make room")
  expect tab.is_visible("At most 10 lines") and tab.is_visible("Nothing had to be cut.")
  expect not tab.is_visible("Make room")
  expect copied_lines(tab) == [1, 2, 3, 4, 5, 7, 8, 11, 12, 13]
}

test "Make room stops at 40, though a longer function is still cut" {
  tab = ask_about(1, "f();\nfunction f() \{\n{"g();\n".repeat(38)}}")
  tab.click("Make room")
  expect tab.is_visible("At most 40 lines") and tab.is_visible("Function cut: f")
  expect not tab.is_visible("Make room") and copied_lines(tab) == [1, 2]
}

test "a body's lines turn green" {
  tab = open_with(averaging)
  tab.click("Line 5")
  expect tab.texts(css(".line.supporting .line-number"))
    == ["1", "2", "3", "4", "7", "8", "11", "12", "13"]
  expect tab.texts(css(".key")) == ["Selected line 5", "9 supporting lines"]
}

const arranging = """
  #include <stdio.h>
  void swap(int x, int y) \{
    int t = x;
    x = y;
    y = t;
  }
  void arrange(int a[]) \{
    if (a[0] > a[1]) swap(a[0], a[1]);
  }
  int main() \{
    int marks[] = \{70, 45};
    arrange(marks);
    printf("%d", marks[0]);
  }
  """

test "a call may change what it's passed, and the functions that it calls come in turn" {
  tab = ask_about(13, arranging)
  expect copied_lines(tab) == [2, 3, 4, 5, 6, 7, 8, 9, 10, 11, 12, 13]
  expect copied_at(tab, 11) == [7, 8, 9, 10, 11, 12, 13]
  expect copied_at(tab, 6) == [7, 10, 11, 12, 13]
}

const scoring = """
  public class Main \{
    public static void main(String[] args) \{
      Student s = new Student();
      s.setScore(40);
      System.out.println(s.getScore());
    }
  }
  class Student \{
    int score;
    void setScore(int score) \{ score = score; }
    int getScore() \{ return score; }
    void greet() \{ System.out.println("Hi"); }
  }
  """

test "a method may change its object, and one that isn't called is left out" {
  expect copied_lines(ask_about(5, scoring)) == [1, 2, 3, 4, 5, 8, 9, 10, 11]
}

const recursing = """
  const fact = (n) => \{
    if (n == 0) return 0;
    const rest = fact(n - 1);
    return n * rest;
  };
  function unused() \{
    return 1;
  }
  console.log("unused()", fact(5));
  """

test "a function that calls itself comes once, and one that a string names doesn't come" {
  expect copied_lines(ask_about(9, recursing)) == [1, 2, 3, 4, 5, 9]
}

test "a selection in a function that calls itself brings the rest of it" {
  expect copied_lines(ask_about(4, recursing)) == [1, 2, 3, 4, 5]
}

const big_and_small = """
  function big(x) \{
    x = x + 1;
    x = x * 2;
    return x;
  }
  function small(y) \{
    return y - 1;
  }
  const a = small(1);
  const b = big(2);
  console.log(a + b);
  """

test "once a function is cut, so is a more distant one that would fit" {
  tab = ask_about(11, big_and_small)
  expect copied_lines(tab) == [1, 2, 3, 4, 5, 6, 7, 8, 9, 10, 11]
  expect copied_at(tab, 8) == [1, 6, 9, 10, 11]
  expect tab.is_visible("Functions cut: big, small")
  expect copied_at(tab, 10) == [1, 2, 3, 4, 5, 6, 9, 10, 11]
  expect tab.is_visible("Function cut: small")
}

test "a body's line is ticked and unticked like any other" {
  tab = ask_about(5, averaging)
  tab.click(css("#keep-8"))
  expect copied_at(tab, 9) == [1, 2, 3, 4, 5, 7, 11, 12, 13]
  expect copied_at(tab, 6) == [1, 2, 3, 4, 5, 7]
  tab.click(css("#keep-12"))
  expect copied_lines(tab) == [2, 3, 4, 5, 7, 12]
}
