import ./code_helpers { gathered }
import ./program { Program }

// Each assignment operator that a language's manual has.
table operators(language: Language) -> Str {
  :c or :cpp or :rust => "= += -= *= /= %= &= |= ^= <<= >>="
  :csharp             => "= += -= *= /= %= &= |= ^= <<= >>= >>>= ??="
  :dart               => "= += -= *= /= %= &= |= ^= <<= >>= >>>= ??= ~/="
  :go                 => "= += -= *= /= %= &= |= ^= <<= >>= &^="
  :java               => "= += -= *= /= %= &= |= ^= <<= >>= >>>="
  :javascript         => "= += -= *= /= %= &= |= ^= <<= >>= >>>= ??= **= &&= ||="
  :kotlin             => "= += -= *= /= %="
  :php                => "= += -= *= /= %= &= |= ^= <<= >>= ??= **= .="
  :css                => ""
}

// The other ways to change the target at the ~, which may read `input`.
table changes(language: Language) -> List<Text> {
  :c          => [
    "++~", "~--", `scanf("%d", &~)`, `scanf("%s%s", spare, ~)`, `sscanf(input, "%s", ~)`,
    "strncpy(~, input, 9)", "memcpy(~, input, 9)", `snprintf(~, 9, "%s", input)`,
  ]
  :cpp        => [
    "++~", "cin >> ~", "getline(input, ~)", "cin.getline(~, 9)", "swap(~, spare)", "swap(spare, ~)",
    "sort(~.begin(), spare)", "~.erase(input)", "~.pop_back()",
  ]
  :csharp     => ["--~", "f(out ~)", "~.RemoveAt(input)", "~.Enqueue(input)"]
  :dart       => ["++~", "~..add(input)", "~..mark = input", "~.removeWhere(input)"]
  :go         => ["~++", "fmt.Scan(&~)"]
  :java       => ["++~", "~.putAll(input)", "Arrays.fill(~, input)", "~.poll()"]
  :javascript => ["++~", "delete ~.mark", "~.delete(input)", "~.fill(input)"]
  :kotlin     => ["++~", "~.removeAt(input)"]
  :php        => ["++~", "array_push(~, $input)", "unset(~)", "array_pop(~)"]
  :rust       => ["f(&mut ~, input, input)", "~.push_str(input)", "for it in &mut ~ \{}"]
  :css        => []
}

// How a target goes on from a variable to one of its parts, and how a field of `this` begins.
table Paths  | language: Language | own: Str  | parts: Str {
  c          | :c                 | ""        | "[key] .mark ->mark"
  cpp        | :cpp               | "this->"  | "[key] .mark ->mark .at(key)"
  csharp     | :csharp            | "this."   | "[key] .mark !.mark"
  dart       | :dart              | "this."   | "[key] .mark !.mark ?.mark ![key]"
  go         | :go                | ""        | "[key] .mark"
  java       | :java              | "this."   | "[key] .mark .get(key).mark"
  javascript | :javascript        | "this."   | "[key] .mark .get(key).mark"
  kotlin     | :kotlin            | "this."   | "[key] .mark !!.mark ?.mark"
  php        | :php               | "$this->" | "[$key] ->mark"
  rust       | :rust              | "self."   | "[key] .mark .0"
}

type Picks = List<u8> where it.size <= 3

// Whether a question about `name` brings the statement.
fn writes_to(statement: Str, name: Str, language: Language) -> Bool {
  gathered(Program("{statement};\nshow({name});", language), 2) == [1]
}

test "every way to change a part of a variable is gathered for it, and for nothing that it reads" (
  paths: Paths,
  picks: Picks,
  is_own: Bool,
) {
  language = paths.language
  sigil = if language == :php { "$" } else { "" }
  name = if is_own and paths.own != "" { "{paths.own}row" } else { "{sigil}row" }
  parts = paths.parts.words().list()
  target = name + picks.map(pick => "{parts[pick % parts.size]}").join("")
  assignments = operators(language).words().list().map(it => "{target} {it} {sigil}input")
  for statement in assignments + changes(language).map(form => form.replace("~", target)) {
    changed = [name, "{sigil}key", "{sigil}input"].filter(it => writes_to(statement, it, language))
    expect (statement, changed) == (statement, [name])
  }
}

// The ways to declare the name ~ in C or C++, after a type or a comma.
const declarators = [
  "~", "*~", "**~", "* const ~", "&~ = input", "~[size]", "*~[2]", "~ = f(input, *input, 1)",
  "*~ = &input", `~[] = { input, *input, 1 }`,
]

const type_names = [
  "int", "unsigned long", "const char", "Node", "struct node", "union cell", "static Node",
  "std::string", "vector<vector<int>>",
]

type Declarators = List<u8> where 1 <= it.size <= 4

test "a declaration declares each of its names, and no other" (picks: Declarators) {
  names = List.filled_by(picks.size, place => "name{place}")
  list = List.filled_by(picks.size, place => {
    declarators[picks[place] % declarators.size].replace("~", names[place])
  })

  for type_name in type_names {
    source = "{type_name} {list.join(", ")};"
    declared = Program(source, :cpp).mentions.filter(mention => mention.use == :declares)
    expect (source, declared.map(mention => mention.variable.name)) == (source, names)
  }
}

const reading_operators = "+ - * / % & | ^ << >> >>> < > <= >= == != && ||"

const expressions = ["x = ~", "return ~", "f(~, 1)", "if (i < ~) f()", "for (; i < ~; i++) f()"]

test "no operator changes what it reads, apart from C++'s >>" {
  language = each(Language.all.filter(it => it != :css))
  for operator in reading_operators.words() {
    // There `i < n > input` could be a type and a name.
    places = if operator == ">" { expressions[..3] } else { expressions[..] }
    for place in places {
      statement = place.replace("~", "n {operator} input")
      is_stream = language == :cpp and operator is ">>" | ">>>"
      expect (statement, writes_to(statement, "input", language)) == (statement, is_stream)
    }
  }
}
