// Programs that students asked about, from pasting them to copying the message.
import test_tabs { BrowserTab }
import ./helpers { copied_lines, open_with }

with test_tabs

fn ask_about(line: Int, code: Str) -> BrowserTab {
  tab = open_with(code)
  tab.click("Line {line}")
  tab.click("Ask about this")
  tab
}

test "a swap of two elements changes their list" {
  code = """
    const marks = [70, 45, 62];
    for (let i = 0; i < 3; i++) \{
      if (marks[i] > marks[i + 1]) \{
        [marks[i], marks[i + 1]] = [marks[i + 1], marks[i]];
      }
    }
    console.log(marks);
    """
  expect copied_lines(ask_about(7, code)) == [1, 2, 3, 4, 7]
}

test "an index on the left isn't changed" {
  code = """
    let i = 0;
    const xs = [1, 2];
    [xs[i], xs[1]] = [5, 6];
    console.log(i);
    """
  expect copied_lines(ask_about(4, code)) == [1, 4]
}

test "the first of Go's targets is changed" {
  code = """
    package main
    func main() \{
      a, b := 0, 1
      for i := 0; i < 9; i++ \{
        a, b = b, a+b
      }
      fmt.Println(a)
    }
    """
  expect copied_lines(ask_about(7, code)) == [2, 3, 4, 5, 7]
}

test "PHP's list gives its names their values" {
  code = """
    <?php
    $full = $_POST["name"];
    list($first, $last) = explode(" ", $full);
    echo $first;
    """
  expect copied_lines(ask_about(4, code)) == [2, 3, 4]
}

test "a name that's passed with out is changed" {
  code = """
    int age;
    string typed = Console.ReadLine();
    int.TryParse(typed, out age);
    Console.WriteLine(age);
    """
  expect copied_lines(ask_about(4, code)) == [1, 2, 3, 4]
}
