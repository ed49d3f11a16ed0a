import ./code_helpers { check_reasons, gathered, named }
import ./program { Program }

// The words that each language's manual reserves, gives a meaning in some places, or has as a type.
table taken(language: Language) -> Str {
  :c           => "auto bool break case char const continue default do double else enum extern false float for goto if inline int long register return short signed sizeof static struct switch true typedef typeof union unsigned void volatile while"
  :cpp         => "auto bool break case catch char class const continue default delete do double else enum export false final float for friend goto if import int long namespace new private protected public return short sizeof static struct switch template this throw true try typedef unsigned using virtual void while"
  :csharp      => "abstract as async await base bool break byte case catch char class const continue default do double else enum false finally float for foreach goto if in int interface internal is lock long namespace new null out private protected public ref return short sizeof static string struct switch this throw true try typeof using var void when while yield"
  :dart        => "abstract as async await bool break case catch class const continue default do double else enum export extends false final finally for if implements import in int interface is late new null return static super switch this throw true try var void when while with yield"
  :go          => "bool break byte case chan const continue default defer else false for func go goto if import int interface map package range return select struct switch true type var"
  :java        => "abstract boolean break byte case catch char class const continue default do double else enum extends false final finally float for if implements import instanceof int interface long new null package private protected public return short static super switch this throw throws true try var void while yield"
  :javascript  => "as async await break case catch class const continue default delete do else enum export extends false finally for function if implements import in instanceof interface let new null of package private protected public return static super switch this throw true try typeof var void while with yield"
  :kotlin      => "abstract as break catch class const continue do else enum false final finally for fun if import in interface is null object package private protected public return super this throw true try typeof val var when while"
  :rust        => "abstract as async await bool break char const continue do else enum false final fn for if impl in let loop match mod mut pub ref return self static struct super trait true try type typeof use where while yield"
  // PHP's variables begin with a $, and CSS's with --.
  :php or :css => ""
}

table declaration(language: Language) -> Str {
  :c or :cpp or :csharp or :java or :dart => "int ~ = source;"
  :javascript or :rust                    => "let ~ = source;"
  else                                    => "var ~ = source"
}

test "any word that a language leaves free can name a variable, whose lines are gathered" {
  words = set_of(Language.all.map(language => "{taken(language)}").join(" ") + " echo define trait")
  for language in Language.all.filter(it => it is not :php | :css) {
    reserved = set_of(taken(language))
    var missed = List<Text>()
    for word in words {
      if reserved.has(word) { continue }
      lines = ["source = 1;", declaration(language), "other = 2;", "~ += 3;", "show(~);"]
      program = Program(lines.join("\n").replace("~", word), language)
      if gathered(program, 5) != [1, 2, 4] { missed.push(word) }
    }

    expect (language, missed) == (language, [])
  }
}

test "a variable may be named as another language's keyword" {
  check_reasons(
    """
      const char = word[0];  // declares char
      const long = at.lng;   // declares long
      «show(char, long);»
      """,
    language: :javascript,
  )
  check_reasons(
    """
      int echo = 7;          // declares echo
      «pinMode(echo, INPUT);»
      """,
    language: :cpp,
  )
}

test "one language's keyword is another's name" {
  expect named(:declares, "Scanner in = f(); int val = a[i]; g(val, b, val[c]);", :java) == "in val"
  expect named(:declares, `void fun(int n) {}`, :c) == "fun n"
  expect named(:declares, `fun f() { val a = b }`, :kotlin) == "f a"
  expect named(:declares, `for i, n := range all {}`, :go) == "i n"
}
