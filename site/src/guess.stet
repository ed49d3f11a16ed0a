// Guesses a program's language, so that nobody has to say.
import ./language { Language }
import ./tokens

// The start of a program says enough, and this runs at each key press.
const sample_size = 8000

// Each clue is a run of tokens, with spaces between them.
table clues(language: Language) -> List<Text> {
  :c          => ["# include", ". h >", "printf (", "scanf (", "malloc (", "int main (", "typedef"]
  :cpp        => ["# include", "iostream", "cout <<", "cin >", "namespace std", "int main (", "vector <"]
  :csharp     => ["using System", "Console .", "void Main", `{ get ;`, "string ["]
  :css        => ["color :", "margin :", "padding :", "display :", "@ media"]
  :dart       => ["Widget", "@ override", "BuildContext", "void main ( )", "; print (", "setState ( ( ) \{"]
  :go         => ["package main", "func", ":=", "fmt ."]
  :java       => ["System . out", "out . printf", "import java", "public class", "String [", "@ Override"]
  :javascript => ["console .", "document .", "function", "let", ") =>", "===", "< script", "export"]
  :kotlin     => ["fun", "val", "listOf", "override fun"]
  :php        => ["< ? php", "? php", "echo", "$this", "$_POST", "$_GET"]
  :rust       => ["fn", "let mut", "println !", "impl", "i32", "fn main"]
}

pub fn language_of(source: Str) -> Language {
  // Words in strings and comments aren't clues, and JavaScript's rules find most of those.
  words = tokens.scan(source.first_bytes(sample_size), :javascript).map(token => token.text)
  text = " {words.join(" ")} "
  dollar_count = words.count(word => word.size > 1 and word.starts_with("$"))

  var best = Language.javascript, best_score = 0
  for language in Language.all {
    var score = clues(language).count(clue => text.contains(" {clue} "))
    if language == :php { score += min(dollar_count / 2, 3) }

    // In a whole web page, it's the script that needs reading with care.
    if language == :css and text.contains(" < script ") { continue }
    wins_tie = score == best_score and language == :javascript
    if score > best_score or wins_tie { (best, best_score) = (language, score) }
  }

  best
}
