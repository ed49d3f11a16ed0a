import test_tabs
import ./code_helpers { gathered, gathered_for, named }
import ./page_helpers { ask_about, copied_lines, open_with, tap }
import ./program { Program }

// Each assignment operator that a language's manual has.
table operators(language: Language) -> Str {
  :c or :cpp or :rust => "= += -= *= /= %= &= |= ^= <<= >>="
  :csharp             => "= += -= *= /= %= &= |= ^= <<= >>= >>>= ??="
  :dart               => "= += -= *= /= %= &= |= ^= <<= >>= >>>= ??= ~/="
  :go                 => "= += -= *= /= %= &= |= ^= <<= >>= &^="
  :java               => "= += -= *= /= %= &= |= ^= <<= >>= >>>="
  :javascript         => "= += -= *= /= %= &= |= ^= <<= >>= >>>= ??= **= &&= ||="
  :kotlin             => "= += -= *= /= %="
  :php                => "= += -= *= /= %= &= |= ^= <<= >>= ??= **= .="
  :css                => ""
}

// The other ways to change the target at the ~, which may read `input`.
table changes(language: Language) -> List<Text> {
  :c          => [
    "++~", "~--", `scanf("%d", &~)`, `scanf("%s%s", spare, ~)`, `sscanf(input, "%s", ~)`,
    "strncpy(~, input, 9)", "memcpy(~, input, 9)", `snprintf(~, 9, "%s", input)`,
  ]
  :cpp        => [
    "++~", "cin >> ~", "getline(input, ~)", "cin.getline(~, 9)", "swap(~, spare)", "swap(spare, ~)",
    "sort(~.begin(), spare)", "~.erase(input)", "~.pop_back()",
  ]
  :csharp     => ["--~", "f(out ~)", "~.RemoveAt(input)", "~.Enqueue(input)"]
  :dart       => ["++~", "~..add(input)", "~..mark = input", "~.removeWhere(input)"]
  :go         => ["~++", "fmt.Scan(&~)"]
  :java       => ["++~", "~.putAll(input)", "Arrays.fill(~, input)", "~.poll()"]
  :javascript => ["++~", "delete ~.mark", "~.delete(input)", "~.fill(input)"]
  :kotlin     => ["++~", "~.removeAt(input)"]
  :php        => ["++~", "array_push(~, $input)", "unset(~)", "array_pop(~)"]
  :rust       => ["f(&mut ~, input, input)", "~.push_str(input)", "for it in &mut ~ \{}"]
  :css        => []
}

// How a target goes on from a variable to one of its parts, and how a field of `this` begins.
table Paths  | language: Language | own: Str  | parts: Str {
  c          | :c                 | ""        | "[key] .mark ->mark"
  cpp        | :cpp               | "this->"  | "[key] .mark ->mark .at(key)"
  csharp     | :csharp            | "this."   | "[key] .mark !.mark"
  dart       | :dart              | "this."   | "[key] .mark !.mark ?.mark ![key]"
  go         | :go                | ""        | "[key] .mark"
  java       | :java              | "this."   | "[key] .mark .get(key).mark"
  javascript | :javascript        | "this."   | "[key] .mark .get(key).mark"
  kotlin     | :kotlin            | "this."   | "[key] .mark !!.mark ?.mark"
  php        | :php               | "$this->" | "[$key] ->mark"
  rust       | :rust              | "self."   | "[key] .mark .0"
}

type Picks = List<u8> where it.size <= 3

// Whether a question about `name` brings the statement.
fn writes_to(statement: Str, name: Str, language: Language) -> Bool {
  gathered(Program("{statement};\nshow({name});", language), 2) == [1]
}

test "every way to change a part of a variable is gathered for it, and for nothing that it reads" (
  paths: Paths,
  picks: Picks,
  is_own: Bool,
) {
  language = paths.language
  sigil = if language == :php { "$" } else { "" }
  name = if is_own and paths.own != "" { "{paths.own}row" } else { "{sigil}row" }
  parts = paths.parts.words().list()
  target = name + picks.map(pick => "{parts[pick % parts.size]}").join("")
  assignments = operators(language).words().list().map(it => "{target} {it} {sigil}input")
  for statement in assignments + changes(language).map(form => form.replace("~", target)) {
    changed = [name, "{sigil}key", "{sigil}input"].filter(it => writes_to(statement, it, language))
    expect (statement, changed) == (statement, [name])
  }
}

// The ways to declare the name ~ in C or C++, after a type or a comma.
const declarators = [
  "~", "*~", "**~", "* const ~", "&~ = input", "~[size]", "*~[2]", "~ = f(input, *input, 1)",
  "*~ = &input", `~[] = { input, *input, 1 }`,
]

const type_names = [
  "int", "unsigned long", "const char", "Node", "struct node", "union cell", "static Node",
  "std::string", "vector<vector<int>>",
]

type Declarators = List<u8> where 1 <= it.size <= 4

test "a declaration declares each of its names, and no other" (picks: Declarators) {
  names = List.filled_by(picks.size, place => "name{place}")
  list = List.filled_by(picks.size, place => {
    declarators[picks[place] % declarators.size].replace("~", names[place])
  })

  for type_name in type_names {
    source = "{type_name} {list.join(", ")};"
    declared = Program(source, :cpp).mentions.filter(mention => mention.use == :declares)
    expect (source, declared.map(mention => mention.variable.name)) == (source, names)
  }
}

const reading_operators = "+ - * / % & | ^ << >> >>> < > <= >= == != && ||"

const expressions = ["x = ~", "return ~", "f(~, 1)", "if (i < ~) f()", "for (; i < ~; i++) f()"]

test "no operator changes what it reads, apart from C++'s >>" {
  language = each(Language.all.filter(it => it != :css))
  for operator in reading_operators.words() {
    // There `i < n > input` could be a type and a name.
    places = if operator == ">" { expressions[..3] } else { expressions[..] }
    for place in places {
      statement = place.replace("~", "n {operator} input")
      is_stream = language == :cpp and operator is ">>" | ">>>"
      expect (statement, writes_to(statement, "input", language)) == (statement, is_stream)
    }
  }
}

test "a name after a type is declared" {
  expect named(:declares, "int a = f(x, y), b; char *c; struct Node *d; e = PI * r;", :c)
    == "a b c d"
  expect named(:declares, "final String[] a; Map<K, List<V>> b = m; if (p > q) r();", :java)
    == "a b"
  expect named(:declares, `class A extends B { A(Student s) {} int f(int n) {} }`, :java)
    == "A A s f n"
  expect named(:declares, "for (String s : all) return s;", :java) == "s"
  expect named(:declares, "#define MAX 5\ncin >> n;", :cpp) == "MAX"
}

test "a parameter's type isn't declared" {
  expect named(:declares, `void f(Student[] all, Node *next, Pen &pen) {}`, :cpp)
    == "f all next pen"
}

test "parameters and patterns are declared without a type" {
  expect named(:declares, `function f(a, b = z) {} g(c => c, (d, e) => x)`, :javascript)
    == "f a b c d e"
  expect named(:declares, `const [a, b] = f(x), c = 1; let { d } = y`, :javascript) == "a b c d"
  expect named(:declares, "func f(a int) \{\n b, c := g(x)\n}", :go) == "f a b c"
  expect named(:declares, `foreach ($all as $k => $v) {}`, :php) == "k v"
}

test "a branch's arrow has no parameters, but a lambda in a branch does" {
  source = `switch (x) { case MAX -> f(a -> x); case Circle b -> x; default: x = c -> x; }`
  expect named(:declares, source, :java) == "a b c"
  expect named(:declares, `val a = when { x -> 1 }.let { b -> x }`, :kotlin) == "a b"
}

test "a star after a comma declares a pointer only in a declaration" {
  expect named(:declares, "for (int *a = x, *b = x; x; x++, *x = 0) f(x, *x, x);", :c) == "a b"
  expect named(:declares, `struct a { int b; } *c, *d;`, :c) == "a b c d"
  expect named(:declares, "f(x as a, &x, *x, 1); x = Math::PI * x;", :rust) == "a"
}

test "a name is assigned in many ways, but not by a comparison" {
  expect named(
    :assigns,
    "a = x; b += x; c++; --d; e[x] = x; f.x = x; this.g = x; x == x; x <= x;",
    :cpp,
  ) == "a b c d e f g"
  expect named(:assigns, `scanf("%d", &a); cin >> b >> c; gets(d); f(x & x);`, :cpp) == "a b c d"
  expect named(:assigns, "a.push(x); x.slice(x); b.Add(x)", :javascript) == "a b"
}

test "logical assignments, and those through this, !! or at(), assign their variable" {
  expect named(:assigns, "a ||= 1; b &&= 1; c >>>= 1; ++this.d;", :javascript) == "a b c d"
  expect named(:assigns, "a!!.x = 1", :kotlin) == "a"
  expect named(:assigns, "a.at(0) = 1;", :cpp) == "a"
}

test "reading input into a name assigns it" {
  expect named(:assigns, `scanf("%s %s", a, b); fscanf(x, "%s", c);`, :c) == "a b c"
  expect named(:assigns, "getline(x, a); x.getline(b, 20);", :cpp) == "a b"
  expect named(:assigns, "x().read_line(&mut a); f(&mut b, x, x);", :rust) == "a b"
}

test "a variable's type isn't assigned" {
  expect named(:assigns, "const A: i32 = 1; let mut b: f64 = 2.0;", :rust) == ""
  expect named(:assigns, `val a: Int = 1; fun f(b: Int = 2) {}`, :kotlin) == ""
  expect named(:assigns, "let a: number = 1; switch (x) \{ case 1: b = 2; }", :javascript) == "b"
}

test "out and ref assign an argument, and declare it only with a type" {
  source = "F(out a, ref this.b, out int c, x, out var d, x, out string[] e);"
  expect named(:assigns, source, :csharp) == "a b"
  expect named(:declares, source, :csharp) == "c d e"
}

test "a variable may be named out or ref" {
  source = "Writer out = f(ref, x); ref = g(out); h(out - x, ref[x], out.x); out << x;"
  expect named(:declares, source, each(Language.csharp, Language.cpp)) == "out"
  expect named(:assigns, source, :csharp) == "ref"
  expect named(:assigns, "f(out to x, ref until 5)", :kotlin) == ""
}

table Argument   | form: Str                             | is_changed: Bool {
  plain          | "name"                                | false
  product        | "out * name"                          | false
  after_out      | "out, name"                           | false
  index_of_ref   | "ref[name]"                           | false
  read_only      | "in name"                             | false
  by_out         | "out name"                            | true
  by_ref         | "ref name"                            | true
  labeled        | "result: out name"                    | true
  element        | "ref name[key]"                       | true
  field          | "out name.Rows[key].Mark"             | true
  with_var       | "out var name"                        | true
  with_type      | "out int name"                        | true
  with_long_type | "out System.Map<string, int?>[] name" | true
}

type Arguments = List<Argument> where 1 <= it.size <= 4

const call_forms = [
  "Fill(~);", "bool ok = Reader.Fill(~);", "Check(1, Fill(~));", "if (!Fill(~)) return;",
  `while (!Fill(~)) { }`, `do { } while (!Fill(~));`,
]

test "an argument is changed if it's marked out or ref, and not otherwise" (arguments: Arguments) {
  written =
    List.filled_by(arguments.size, place => arguments[place].form.replace("name", "name{place}"))
  for form in call_forms {
    call = form.replace("~", "{written.join(", ")}, source, 0")
    body: List<Text> = ["string source = Read();", call]

    // A few lines of C# may have no clue to their language.
    for language in [Language.csharp, :javascript] {
      for place, argument in arguments {
        expect gathered_for("name{place}", body, language)
          == if argument.is_changed { body } else { [] }
      }

      expect gathered_for("source", body, language) == body[..1]
      expect gathered_for("key, out, ref", body, language) == []
    }
  }
}

test "an out or a ref that isn't before an argument changes nothing outside its statement" {
  (line, language) = each(
    (`void F(out int a) { a = 1; }`, Language.csharp),
    ("delegate void F(out int a);", Language.csharp),
    ("Reader f = (out int a) => a = 1;", Language.csharp),
    (`match x { Some((ref a, y)) => a }`, Language.rust),
    ("f(out to a)", Language.kotlin),
  )
  expect gathered_for("a", [line], language) == []
}

test "a name that's passed with out is changed" with test_tabs {
  code = """
    int age;
    string typed = Console.ReadLine();
    int.TryParse(typed, out age);
    Console.WriteLine(age);
    """
  expect copied_lines(ask_about(4, code)) == [1, 2, 3, 4]
}

const pointers = """
  #include <stdio.h>
  int main() \{
    struct node *head, *temp;
    int bits = 2;
    int n = 64;
    int half = n >> bits;
    printf("%d %d", temp->data, bits);
  }
  """

test "a tap on the second of two pointers gathers their declaration" with test_tabs {
  tab = open_with(pointers)
  tap(tab, 7, "temp")
  tab.click("Ask about this")
  expect copied_lines(tab) == [2, 3, 7]
}

test "a shift in C doesn't change the name after it" with test_tabs {
  expect copied_lines(ask_about(7, pointers)) == [2, 3, 4, 7]
}
