// The words that aren't names, grouped by what they do. The groups mix all the languages' words.
import ./language { Language }

pub fn set_of(words: Str) -> Set<Text> { Set.of(words.words().list().map(word => "{word}")) }

// These head a block that belongs to the function around it.
pub const control = set_of("if else for foreach while do switch try catch finally elseif case")

pub const containers = set_of("class struct interface enum namespace impl trait")
pub const functions = set_of("function func fun fn")
pub const selves = set_of("this $this self super")
pub const binders = set_of("let var const val final mut")
pub const types = set_of("int long short char float double bool boolean byte void unsigned auto")

pub const assigners = set_of("= += -= *= /= %= &= |= ^= .= <<= >>= ??= **=")

// A value comes next, so a name after one of these is being read.
pub const leads = set_of(
  "return new throw case else do in of is typeof instanceof sizeof await yield echo delete extends implements throws"
)

const others = set_of(
  "public private protected static abstract async import export using package break continue default true false null as define range defer match when"
)

const groups = [control, containers, functions, selves, binders, types, leads, others]

// Some are everyday names in other languages, as in `int val` and `Scanner in`.
pub table is_reserved(word: Str, language: Language) -> Bool {
  "val" or "fun" or "when"           | _  => language == :kotlin
  "fn" or "mut" or "impl" or "match" | _  => language == :rust
  "func" or "range" or "defer"       | _  => language == :go
  "final"                            | _  => language is :java | :dart | :php | :kotlin
  "in"                               | _  => language is not :c | :cpp | :java
  "new" or "delete" or "class"       | :c => false
  _                                  | _  => groups.any(group => group.has(word))
}

pub fn introduces_name(word: Str) -> Bool {
  binders.has(word) or functions.has(word) or containers.has(word) or word == "as"
}
