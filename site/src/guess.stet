// Guesses a program's language, so that nobody has to say.
import ./clauses { text_at }
import ./language { Language }
import ./tokens { Token }
import ./web_page

// The start of a program says enough, and this runs at each key press.
const sample_size = 8000

// Each clue is a run of tokens, with spaces between them.
table clues(language: Language) -> List<Text> {
  :c          => ["# include", ". h >", "printf (", "scanf (", "malloc (", "int main (", "typedef"]
  :cpp        => ["# include", "iostream", "cout <<", "cin >", "namespace std", "int main (", "vector <"]
  :csharp     => ["using System", "using UnityEngine", "Console .", "void Main", `{ get ;`, "string ["]
  :css        => ["color :", "margin :", "padding :", "display :", "@ media"]
  :dart       => ["Widget", "@ override", "BuildContext", "void main ( )", "; print (", "setState ( ( ) \{"]
  :go         => ["package main", "func", ":=", "fmt ."]
  :java       => ["System . out", "out . printf", "import java", "public class", "String [", "@ Override"]
  :javascript => ["console .", "document .", "function", "let", ") =>", "===", "< script", "export"]
  :kotlin     => ["fun", "val", "listOf", "override fun"]
  :php        => ["< ? php", "? php", "echo", "$this", "$_POST", "$_GET"]
  :rust       => ["fn", "let", "let mut", "println !", "impl", "i32", "fn main"]
}

pub fn language_of(source: Str) -> Language {
  // Words in strings and comments aren't clues, and JavaScript's rules find most of those.
  rough = tokens.scan(source, :javascript, until: sample_size)
  var candidates = candidates_in(rough, source)

  // The rest are found by the rules of the languages that are in the running.
  rivals = rivals_among(candidates)
  if candidates.size > 1 and rough.any(token => tokens.is_disputed(token, source, rivals)) {
    candidates =
      candidates_in(tokens.scan(source, :javascript, rivals: rivals, until: sample_size), source)
  }

  candidates.min_by(it => (-it.score, it.language != :javascript))?.language else :javascript
}

// A language that some clue points to. `first_clue` is lower for a clue that comes earlier.
data Candidate { language: Language, score: Int, first_clue: Int }

fn candidates_in(found: [Token], source: Str) -> List<Candidate> {
  code = found.filter(token => token.kind != :comment)
  words = List.filled_by(code.size, at => word_at(code, at, source))
  text = " {words.join(" ")} "

  // JavaScript's names may begin with a $ too, but PHP's are never declared like this.
  is_script = [" $ ( ", " let $", " var $", " const $"].any(sign => text.contains(sign))
    and not text.contains(" ? php ")
  dollar_count = words.count(word => word.size > 1 and word.starts_with("$") and not is_script)

  var candidates = List<Candidate>()
  for language in Language.all {
    places = clues(language).filter_map(clue => text.find_bytes(" {clue} "))
    score = places.size + if language == :php { min(dollar_count / 2, 3) } else { 0 }

    // In a whole web page, it's the script that needs reading with care.
    if score == 0 or (language == :css and text.contains(" < script ")) { continue }
    candidates.push(Candidate { language, score, first_clue: places.min() else text.size })
  }

  candidates
}

// The only clue in a web page's HTML is the tag of a script.
fn word_at(code: [Token], at: Int, source: Str) -> Text {
  token = code[at]
  if token.kind == :html and web_page.opens(source.bytes[token.start..], "script") {
    return "< script"
  }

  // CSS takes `background-color` for one word.
  if token.is_in_style and token.text.cut_last('-').1 is some(last) and is_property(last) {
    return last
  }

  if is_lookalike(code, at) { "" } else { token.text }
}

// Whether this word looks like a clue, but is only what the program has named something.
fn is_lookalike(code: [Token], at: Int) -> Bool {
  match code[at].text {
    "val" | "fun" | "func" | "fn" | "echo" => {
      next = code.get(at + 1) else return true
      next.line > code[at].line or not (next.is_name or next.kind is :string | :number)
    }
    else => is_property(code[at].text) and not can_be_property(code, at)
  }
}

fn is_property(word: Str) -> Bool { word is "color" | "margin" | "padding" | "display" }

// A CSS property begins a statement or follows a hyphen. An argument or an object's key doesn't.
fn can_be_property(code: [Token], at: Int) -> Bool {
  if text_at(code, at - 1) != `{` { return at == 0 or text_at(code, at - 1) is ";" | "}" | "-" }
  text_at(code, at - 2) is not "=" | "(" | "[" | "," | ":" | "?" | `{` | "return" | "default"
}

// Go and JavaScript disagree on whether \` ends a string, so only the one that shows first counts.
fn rivals_among(candidates: [Candidate]) -> List<Language> {
  later = candidates
    .filter(it => it.language is :go | :javascript)
    .sorted_by(it => it.first_clue)
    .get(1)?.language
  candidates.map(it => it.language).filter(language => later != language)
}
