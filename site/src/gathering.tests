// Programs that students asked about, from pasting them to copying the message.
import test_tabs { css }
import ./page_helpers {
  ask_about, ask_about_line, copied_at, copied_lines, labeled_loop, open_with, picked, tap,
}

with test_tabs

const graded = """
  fun main() \{
    val score = readln().toInt()
    val bonus = 5
    val grade = when \{
      score > 70 -> "A"
      else -> "F"
    }
    println(grade)
  }
  """

test "a short when comes whole, with what it tests" {
  expect copied_lines(ask_about(8, graded)) == [1, 2, 4, 5, 6, 7, 8]
}

test "branches are marked, unticked and cut like any supporting line" {
  tab = ask_about(8, graded)
  expect tab.texts(css(".choice small")) == [
    "header", "declares score", "declares grade", "declares grade", "declares grade",
    "declares grade", "selected",
  ]
  tab.click(css("#keep-6"))
  expect copied_lines(tab) == [1, 2, 4, 5, 7, 8]
  tab.type(css("#limit"), "2")
  expect copied_lines(tab) == [5, 7, 8]
}

test "a short switch comes whole, with its subject" {
  code = """
    int day = 2;
    String name = switch (day) \{
      case 1 -> "Mon";
      default -> "?";
    };
    System.out.println(name);
    """
  expect copied_lines(ask_about(6, code)) == [1, 2, 3, 4, 5, 6]
}

test "a long when is shown by its first line, with its subject" {
  code = """
    fun main() \{
      val day = 2
      val name = when (day) \{
        1 -> "Mon"
        2 -> "Tue"
        3 -> "Wed"
        else -> "?"
      }
      println(name)
    }
    """
  expect copied_lines(ask_about(9, code)) == [1, 2, 3, 9]
}

test "a CSS variable comes from another rule" {
  code = """
    :root \{
      --green: #0b5c40;
      --gap: 1rem;
      --link: var(--green);
    }
    a \{
      margin: var(--gap);
      color: var(--link);
    }
    """
  expect copied_lines(ask_about(8, code)) == [1, 2, 4, 6, 8]
}

test "a missing break isn't hidden in a gap" {
  code = """
    #include <stdio.h>
    int main() \{
      int day = 2;
      switch (day) \{
        case 1:
          printf("Mon");
          break;
        case 2:
        case 3:
          printf("Mid");
          printf("week");
        case 4:
          printf("Thu");
      }
    }
    """
  tab = ask_about(13, code)
  expect copied_lines(tab) == [2, 3, 4, 8, 9, 11, 12, 13]
  expect tab.texts(css(".choice small"))[3..]
    == ["header", "header", "falls through", "header", "selected"]
  tab.type(css("#limit"), "4")
  expect copied_lines(tab) == [9, 11, 12, 13]
}

test "in Go, a case falls through only if it says so" {
  code = """
    package main
    func main() \{
      day := 2
      switch day \{
      case 1:
        fmt.Println("Mon")
      case 2:
        fmt.Println("Tue")
        fallthrough
      case 3:
        fmt.Println("Wed")
      }
    }
    """
  expect copied_lines(ask_about(11, code)) == [2, 3, 4, 7, 9, 10, 11]
}

const quiz = """
  <!DOCTYPE html>
  <p>a) Lagos</p>
  <p>b) Abuja</p>
  <script>
  let score = 0;
  function pick(answer) \{
    alert(score + answer);
  }
  </script>
  """

test "a bracket in a web page's text is no slip" {
  tab = open_with(quiz)
  expect tab.count(css(".alert")) == 0 and tab.value("Language") == "javascript"
  ask_about_line(tab, 7)
  expect copied_lines(tab) == [5, 6, 7]
}

test "a slip in a web page's script is still found" {
  tab = open_with(quiz.replace("}\n", ""))
  expect tab.has_text(css(".alert"), `The { on line 6 seems to have no partner.`)
}

test "a web page's text can be selected, by its words and its lines" {
  tab = open_with(quiz)
  for expected in ["Lagos", "<p> a) Lagos </p>"] {
    tap(tab, 2, "Lagos")
    expect picked(tab) == expected
  }

  ask_about_line(tab, 3)
  expect copied_lines(tab) == [3]
}

test "a labeled loop with no braces keeps its header" {
  expect copied_lines(ask_about(5, labeled_loop)) == [1, 2, 3, 4, 5]
}

const reversing = """
  #include <stdio.h>
  int main() \{
    int n = 123;
    int rev = 0;
    while (n > 0) \{
      rev = rev * 10 + n % 10;
      n = n % 10;
    }
    n = 0;
  }
  """

test "a change further down the loop is shown, and is cut by its distance" {
  tab = ask_about(6, reversing)
  expect copied_lines(tab) == [2, 3, 4, 5, 6, 7]
  expect copied_at(tab, 3) == [5, 6, 7]
  expect copied_at(tab, 2) == [5, 6]
}

test "a loop's header depends on the changes in its body" {
  expect copied_lines(ask_about(5, reversing)) == [2, 3, 5, 7]
}

test "a do comes with its while" {
  code = """
    #include <stdio.h>
    int main() \{
      int tries = 0;
      int pin;
      do \{
        scanf("%d", &pin);
        printf("Wrong");
        tries++;
      } while (tries > 3);
    }
    """
  expect copied_lines(ask_about(7, code)) == [2, 3, 5, 7, 8, 9]
}

test "a later function's change is shown, and a later one in the same function isn't" {
  code = """
    public class Bank \{
      static double balance = 5000;
      public static void main(String[] args) \{
        deposit();
        System.out.println(balance);
        balance = 0;
      }
      static void deposit() \{
        System.out.println("Thanks");
        balance =+ 200;
      }
    }
    """
  expect copied_lines(ask_about(5, code)) == [1, 2, 3, 5, 8, 10]
}
