// Where a chain begins, and what's gathered for a tap on a field's name.
import test_tabs { css }
import ./code_helpers { line_numbers }
import ./draft { Draft }
import ./language { Language }
import ./page_helpers { copied_lines, open_as, picked, tap }
import ./program { Program }
import ./support

// The text from a chain's start through its last `z`, for each purpose.
fn chains_to_z(source: Str, language: Language) -> List<Text> {
  outline = Outline(tokens.scan(source, language))
  z = outline.code.find_last_where(token => token.text == "z") else panic("there's no z")
  [Purpose.widening, :call, :target, :field].map(purpose => {
    "{source[outline.code[start(outline, z, purpose)].start..outline.code[z].end]}"
  })
}

test "a plain chain begins at the same place for every purpose" {
  expect chains_to_z("x = a.b[i](c).z;", :javascript) == List.filled(4, "a.b[i](c).z")
}

test "the chain of a call or a target stays in its statement" {
  expect chains_to_z("#define a.\nz(b);", :c) == ["a.\nz", "z", "z", "a.\nz"]
}

test "a bracket that begins a line begins the chain of a target or a field" {
  expect chains_to_z("a\n[b].z", :javascript) == ["a\n[b].z", "a\n[b].z", "[b].z", "[b].z"]
}

test "only a field's chain passes a lambda, type arguments, a check for null or a private name" {
  (source, plain, language) = each(
    ("a.map \{ it }\n.z", ".z", Language.kotlin),
    ("a.get<int>().z", "().z", Language.cpp),
    ("a!.z", ".z", Language.dart),
    ("a.#z", "z", Language.javascript),
  )
  expect chains_to_z(source, language) == [plain, plain, plain, source]
}

test "a tap on a field's name gathers its assignments, and selects just that word" with test_tabs {
  tab = open_as(
    "JavaScript",
    """
      const student = \{};
      student.score = "50";
      student.score += 5;
      console.log(student.score);
      """,
  )
  tap(tab, 4, "score")
  expect picked(tab) == "score"
  tab.click("Ask about this")
  expect copied_lines(tab) == [1, 2, 3, 4]
  expect tab.texts(css("aside .bubble p")) == ["See `score` on line 4 (JavaScript):"]
}

test "a tap on a field's name after -> gathers its assignments" with test_tabs {
  tab = open_as(
    "C",
    """
      int main() \{
        struct pupil *p = make();
        int other = 1;
        p->age = 3;
        printf("%d", p->age);
      }
      """,
  )
  tap(tab, 5, "age")
  tab.click("Ask about this")
  expect copied_lines(tab) == [1, 2, 4, 5]
}

test "a field brings the line that its chain begins on, which is labeled a header" with test_tabs {
  // The statement is so long that only its first line comes as a header.
  tab = open_as("JavaScript", "let pupil;\ntotal = 1 +\n2 +\npupil\n.best()\n.last()\n.score;")
  tap(tab, 7, "score")
  tab.click("Ask about this")
  expect copied_lines(tab) == [1, 2, 4, 7]
  expect tab.texts(css(".choice small")) == ["declares pupil", "header", "header", "selected"]
}

// The lines of the message, with nothing cut, after a tap on the first `word` from a line on.
fn sent_after_tap(word: Str, line: Int, program: Program) -> List<Int> {
  token = program.tokens.first_where(it => it.line >= line and it.text == word)
    else panic("there's no {word}")
  span = draft.ladder(program, :token(token.start))[0].span
  line_numbers(Draft { limit: 99 }.compose(program, span, support.gather(program, span)))
}

// How a chain may begin and go on, with spaces between the ways. A line may end at any ~. The $ of
// a name is dropped in every language but PHP.
table Chain | language: Language | dot: Str | starts: Str                          | steps: Str {
  c         | :c                 | "->"     | "$pupil (*$pupil) (*($pupil+1))"     | "~.a ~->a [0] ~.f(1,~2)"
  cpp       | :cpp               | "."      | "$pupil this->$pupil"                | "~->a ~.get<int>() [$key]"
  csharp    | :csharp            | "?."     | "$pupil ((Pupil)$pupil)"             | "!~.a ?[0] ~.Get<List<int>>()"
  dart      | :dart              | ".."     | "$pupil $pupil!"                     | "~..a=$key ~..f() ~..a.b"
  go        | :go                | "."      | "$pupil (&$pupil)"                   | ".~a .(Pupil) [1:] .~f($key)"
  java      | :java              | "."      | "$pupil this.$pupil"                 | "~.a [$key] ~.f(x->x.a)"
  script    | :javascript        | "."      | "$pupil this.$pupil (await($pupil))" | "~?.a ?.[0] ~.f?.($key) ! ~.new ~.#a"
  private   | :javascript        | ".#"     | "$pupil this.#$pupil"                | "~.a [0] ~.map(x=>\{~f(x);~})"
  kotlin    | :kotlin            | "."      | "$pupil $pupil!!"                    | "~?.a ~.map\{~it~} ~.fold(0)\{it}"
  php       | :php               | "->"     | "$pupil $this->$pupil"               | "~->a ?->a ['a'] ~->f($key)"
  rust      | :rust              | "."      | "$pupil self.$pupil"                 | "~.0 ~.f()? ~.await ~.f::<Vec<_>>()"
}

type Steps = List<u8> where it.size <= 6

fn pick(ways: Str, number: Int) -> Text {
  all = ways.words().list()
  all[number % all.size]
}

test "a tap on a field gathers all that a tap on its variable does, whatever is between them" (
  start: u8,
  steps: Steps,
  is_wrapped: Bool,
) {
  set_time_limit(120s)
  for chain in Chain.all {
    path = pick(chain.starts, start) + steps.map(step => pick(chain.steps, step)).join("")
    source = """
      $other = 1;
      $base = 2;
      $pupil = make($base);
      while (ready()) \{
        show($other,
          $other + {path}{chain.dot}score);
        $pupil = next();
      }
      $pupil = 0;
      """.replace("~", if is_wrapped { "\n" } else { "" })
    code = if chain == :php { source.replace("->$", "->") } else { source.replace("$", "") }
    program = Program(code, chain.language)
    name = if chain == :php and not path.starts_with("$this") { "$pupil" } else { "pupil" }
    (for_field, for_variable) =
      (sent_after_tap("score", 6, program), sent_after_tap(name, 6, program))
    expect for_variable.has(2) and for_variable.has(program.lines.size - 2)
    expect (code, for_variable.filter(line => not for_field.has(line))) == (code, [])
  }
}

test "a field brings its own lines, and none for its variable's other fields or neighbors" {
  program = Program(
    """
      class Pupil \{
        int score;
      }
      int other = 1, key = 0;
      Pupil ada = make();
      ada.age = 9;
      ada.score = 5;
      show(other, ada.score, this.score);
      """,
    :java,
  )
  expect sent_after_tap("score", 8, program) == [1, 2, 5, 7, 8]
}

test "a field brings no variable's lines if no variable begins its chain" {
  (line, language) = each(
    ("show(other, this.score);", Language.java),
    (`show(other, "a".score);`, Language.java),
    ("show(other, (1).score);", Language.java),
    ("show(other -> score);", Language.java),
    ("show(other ? [1].score : 0);", Language.javascript),
    ("show(other, ...score);", Language.javascript),
    ("show(other > (1).score);", Language.javascript),
    ("show(other . score);", Language.php),
    ("show(other..score);", Language.rust),
  )
  expect sent_after_tap("score", 2, Program("other = 1;\n{line}", language)) == [2]
}
