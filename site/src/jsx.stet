// Where JSX gives a quote another meaning than JavaScript does.
import ./prose { Extent }
import ./tokens { Place, Token }

const spaces = ascii_set(" \t\n")

const attribute_letters =
  ascii_set_where(c => c is 'a'..='z' | 'A'..='Z' | '0'..='9' | '_' | '-' | ':')

// An attribute's value that runs over a line end, which no other string in quotes may. It has no
// escapes. This is given the place of a quote.
pub fn read_wrapped_attribute(here: Place) -> Extent? {
  claim if result is some(extent) { extent.size > 0 }

  if here.before.last()?.text != "=" { return none }
  code = here.rest
  size = 2 + try code[1..].find(code[0])

  // If its own quote was forgotten, this one opens another string, and that string's text follows.
  is_wrapped = code[..size].has('\n') and continues_tag(code[size..])
  if is_wrapped and is_in_tag(here.before) { Extent { size } } else { none }
}

// Whether these tokens end with the start of a tag, and then nothing but attributes.
fn is_in_tag(before: [Token]) -> Bool {
  var depth = 0
  for at, token in reverse before {
    if token.text == "}" { depth += 1 }
    if depth > 0 {
      if token.text == `{` { depth -= 1 }
    } else if token.text == "<" {
      return before[at + 1].kind == :word and before[at + 1].start == token.end
    } else if token.kind is not :word | :number | :string | :comment | :dot
        and token.text is not "=" | "-" | ":" {
      return false
    }
  }

  false
}

// Whether a tag's end comes next, or an attribute's value does, after any that have none.
fn continues_tag(code: [u8]) -> Bool {
  var at = 0
  loop {
    start = code.skip(at, spaces)
    match code[start..] {
      ['>', ..] | ['/', '>', ..] | ['{', '.', '.', '.', ..] => return true
      ['=', ..] => return at > 0 and code[code.skip(start + 1, spaces)..] is ['"' | '\'' | '{', ..]
      else => if start == at { return false }
    }

    at = prose.comment(code[start..], :javascript).map(it => start + it.size)
      else code.skip(start, attribute_letters)
    if at == start { return false }
  }
}

// As in the text of some HTML or JSX, such as <p>Don't</p>.
pub fn is_apostrophe(here: Place) -> Bool {
  (here.rest[0] == '\'' or here.rest.starts_with("’"))
    and here.before.last() is some(previous)
    and previous.end == here.at
    and previous.kind is :word | :number | :close(_)
}

// A quote opens a string even though it touches one of these, as in `return'a'` and `from'./a'`.
pub fn follows_string_lead(here: Place) -> Bool {
  previous = here.before.last() else return false
  tokens.leads_value(previous) or previous.text is "from" | "import"
}
