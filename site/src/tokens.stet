// Cuts a program into tokens. A string or a comment is one token, which doesn't keep its text. The
// code that works out selections is given only tokens, so it can't see a bracket inside either.
import ./keywords
import ./language { Language }
import ./prose { Extent }
import ./web_page

pub table Shape | opener: Str | closer: Str {
  round         | "("         | ")"
  square        | "["         | "]"
  curly         | `{`         | `}`
}

// A dot reaches for a member, and an arrow leads to a lambda's body. "->" may be either.
// Markup is all the HTML between two pieces of PHP, and html is one word or tag of a web page.
pub type Kind =
  | word
  | number
  | symbol
  | dot
  | arrow
  | open(Shape)
  | close(Shape)
  | string
  | comment
  | markup
  | html

pub fn Kind.is_prose(self) -> Bool { self is :string | :comment | :markup | :html }

pub type Token {
  pub readonly kind: Kind,
  pub readonly text: Text,
  // These are offsets in the source's bytes, and `end` is just past the token.
  pub readonly start: Int,
  pub readonly end: Int,
  // Lines count from 1, as they do everywhere in this program.
  pub readonly line: Int,
  pub readonly last_line: Int,
  // How far the token's line is indented.
  pub readonly indent: Int,
  pub readonly is_closed: Bool,
  // A name is any word but a keyword.
  pub readonly is_name: Bool,
  // Whether it's in a web page's style, and so was read as CSS.
  pub readonly is_in_style: Bool,
}
  claim if @kind is :string | :comment | :markup | :html { @text == "" }

pub fn is_operand(token: Token) -> Bool {
  token.is_name or token.kind == :string or keywords.selves.has(token.text)
}

// Whether two neighbors are in one chain, such as `class.students[i].name()`.
pub fn are_chained(left: Token, right: Token) -> Bool {
  if left.kind == :dot { return right.kind == :word }
  (is_operand(left) or left.text is ")" | "]") and (right.kind == :dot or right.text is "(" | "[")
}

const blanks = ascii_set(" \t")
const css_letters = ascii_set_where(c => c is 'a'..='z' | 'A'..='Z' | '0'..='9' | '_' | '-')
const no_break_space = "\u{a0}"
const tab_width = 4

// Longer ones come first. ">>" is left out, since it also ends types such as List<List<Int>>.
const operators = [
  ">>>=", "&&=", "||=", "~/=", "&^=",
  "===", "!==", "<<=", ">>=", "??=", "**=", "...", "==", "!=", "<=", ">=", "+=", "-=", "*=", "/=",
  "%=", "&=", "|=", "^=", ".=", ":=", "++", "--", "&&", "||", "<<", "->", "=>", "::", "?.", "??",
  "..",
]

// Each token has some bytes, and comes after the ones before it.
pub spec fn are_in_order(all: [Token]) -> Bool {
  every j in 0..all.size {
    0 <= all[j].start < all[j].end and every i in 0..j { all[i].end <= all[j].start }
  }
}

// `rivals` are other languages that the source may be in, whose strings and comments count too.
// With `until`, it gives only the tokens that begin before that byte.
pub fn scan(
  source: Str,
  language: Language,
  rivals: [Language] = [],
  until: Int? = none,
) -> List<Token> {
  claim are_in_order(result)

  code = source.bytes
  var tokens = List<Token>(), at = 0, line = 1, indent = indent_of(code)
  var code_end = 0, section = 0
  sections = web_page.sections(code, language)
  has_regions = prose.has_regions(code, language)
  stop = min(code.size, until else code.size)
  while at < stop {
    invariant 0 <= at and are_in_order(tokens) and every token in tokens { token.end <= at }

    while sections[section].end <= at { section += 1 }
    rest = code[at..sections[section].end]
    if rest[0] == '\n' { (line, indent) = (line + 1, indent_of(rest[1..])) }
    if space_size(rest) > 0 {
      at += space_size(rest)
      continue
    }

    // These are the tokens so far, without any comments at their end.
    before = tokens[..code_end]
    content = sections[section].content
    reading: Language = if content == :style { :css } else { language }
    (kind, extent) = match content {
      :html => (Kind.html, Extent { size: web_page.piece_size(rest) })
      :comment => (Kind.comment, prose.through(rest, "-->"))
      :style => read_prose(rest, before, at, line, :css) else read_code(rest, :css)
      :code if language == :php and tokens.is_empty() and prose.begins_with_text(rest) =>
        (Kind.markup, prose.markup(rest))
      :code if has_regions and prose.region(rest) is some(title) => (Kind.comment, title)
      :code if language == :javascript and read_attribute(rest, before) is some(value) =>
        (Kind.string, value)
      :code => read_rival_prose(rest, before.last(), at, rivals)
        else read_prose(rest, before, at, line, language)
        else read_code(rest, language)
    }

    end = at + extent.size
    text = if kind.is_prose() { "" } else { code[at..end].utf8_lossy() }
    last_line = line + code[at..end].count(byte => byte == '\n')
    tokens.push(Token {
      kind,
      text,
      start: at,
      end,
      line,
      last_line,
      indent,
      is_closed: extent.is_closed,
      is_name: kind == :word and not keywords.is_reserved(text, reading),
      is_in_style: content == :style,
    })

    (at, line) = (end, last_line)
    if kind != :comment { code_end = tokens.size }
  }

  tokens
}

// The width of the space at the start of a line.
pub fn indent_of(line: [u8]) -> Int {
  var at = 0, width = 0
  while at < line.size and (blanks.has(line[at]) or line[at..].starts_with(no_break_space)) {
    width += if line[at] == '\t' { tab_width } else { 1 }
    at += space_size(line[at..])
  }

  width
}

fn space_size(code: [u8]) -> Int {
  if code[0] <= ' ' {
    1
  } else if code.starts_with(no_break_space) {
    no_break_space.size
  } else {
    0
  }
}

fn read_prose(
  code: [u8],
  before: [Token],
  at: Int,
  line: Int,
  language: Language,
) -> (Kind, Extent)? {
  claim if result is some((_, extent)) { extent.size > 0 }

  previous = before.last()
  begins_with_tag = previous is none and code[0] == '<' and not code.starts_with("<<<")
  if language == :php and (code.starts_with("?>") or begins_with_tag) {
    return (:markup, prose.markup(code))
  }

  if prose.comment(code, language) is some(extent) { return (:comment, extent) }
  if language == :javascript {
    if is_apostrophe(code, previous, at) and not leads_string(previous) { return none }
    if code[0] == '/' and begins_pattern(code, before, at, line) {
      return (:string, try prose.pattern(code))
    }
  }

  (:string, try prose.string(code, language))
}

// In JavaScript, only a JSX attribute's string may run over a line end.
fn read_attribute(code: [u8], before: [Token]) -> Extent? {
  claim if result is some(extent) { extent.size > 0 }

  if before.last()?.text != "=" { return none }
  extent = try prose.wrapped_attribute(code)
  if is_in_tag(before) { extent } else { none }
}

// Whether these tokens end with the start of a tag, and then nothing but attributes.
fn is_in_tag(before: [Token]) -> Bool {
  var depth = 0
  for at, token in reverse before {
    if token.text == "}" { depth += 1 }
    if depth > 0 {
      if token.text == `{` { depth -= 1 }
    } else if token.text == "<" {
      return before[at + 1].kind == :word and before[at + 1].start == token.end
    } else if token.kind is not :word | :number | :string | :comment | :dot
        and token.text is not "=" | "-" | ":" {
      return false
    }
  }

  false
}

// The longest string or comment that any of these languages would read here.
fn read_rival_prose(
  code: [u8],
  previous: read Token?,
  at: Int,
  rivals: [Language],
) -> (Kind, Extent)? {
  claim if result is some((_, extent)) { extent.size > 0 }

  // #include is far likelier to be C than a comment in PHP.
  if rivals.is_empty() or code.starts_with("#include") or is_apostrophe(code, previous, at) {
    return none
  }

  var longest: (Kind, Extent)? = none
  for rival in rivals {
    found = prose.comment(code, rival).map(it => (Kind.comment, it))
      else prose.string(code, rival).map(it => (Kind.string, it))
    (kind, extent) = found else continue

    // A comment that this language never closes, such as /* src/*.c */, isn't in this language.
    if kind == :comment and not extent.is_closed { continue }
    if extent.size > (longest?.1.size else 0) { longest = (kind, extent) }
  }

  longest
}

// Whether `scan` might cut this token differently if it were given these rivals.
pub fn is_disputed(token: Token, source: Str, rivals: [Language]) -> Bool {
  read_rival_prose(source.bytes[token.start..], none, token.start, rivals) is some((_, extent))
    and token.start + extent.size != token.end
}

// As in the text of some HTML or JSX, such as <p>Don't</p>.
fn is_apostrophe(code: [u8], previous: read Token?, at: Int) -> Bool {
  (code[0] == '\'' or code.starts_with("’"))
    and previous?.end == at
    and previous?.kind is some(:word | :number | :close(_))
}

// As in `return'a'` and `from'./a'`.
fn leads_string(previous: read Token?) -> Bool {
  token = previous else return false
  leads_value(token) or token.text is "from" | "import"
}

fn leads_value(token: Token) -> Bool { keywords.leads.has(token.text) and not token.is_name }

// Where a value has to come next, a slash begins a pattern. Elsewhere it divides, or is in a tag.
fn begins_pattern(code: [u8], before: [Token], at: Int, line: Int) -> Bool {
  // TypeScript's ! follows a value on its line, and leaves it one. Any other ! comes before a
  // value.
  place =
    before.find_last_where(token => token.text != "!" and token.kind != :comment) else return true
  last = before[place]
  mark = before[place + 1..].first_where(token => token.text == "!")
  may_be_value = last.kind is :word | :number | :string or last.text is ")" | "]"
  if mark is some(first) and (first.line > last.last_line or not may_be_value) { return true }

  match last.kind {
    :open(_) | :arrow => true
    :symbol => last.text is not "<" | ">" | "++" | "--"
    :word if is_field(before, place) => false
    // These may be variables too, so only the spacing tells.
    :word if last.text is "of" | "await" | "yield" =>
      last.end + 1 == (mark?.start else at) and code is not [_, ' ' | '=', ..]
    :word => leads_value(last)
    else => begins_statement(code, before[..place + 1], line)
  }
}

// A field may have the name of any keyword.
fn is_field(code: [Token], at: Int) -> Bool {
  token = code[..at].last_where(it => it.kind != :comment) else return false
  token.kind == :dot or token.text == "#"
}

// Whether this slash follows a header such as `if (a)`, or begins the line after a block.
fn begins_statement(code: [u8], before: [Token], line: Int) -> Bool {
  last = before.last() else return false

  // In JSX, a line may begin with the end of a tag, or with a slash between two values.
  if last.text == "}" { return last.line < line and code is not [_, '>' | ' ', ..] }

  var depth = 0
  for at, token in reverse before {
    if token.text == ")" { depth += 1 }
    if token.text == "(" { depth -= 1 }
    if depth <= 0 {
      return token.text == "("
        and before.get(at - 1)?.text is some("if" | "for" | "while")
        and not is_field(before, at - 1)
    }
  }

  false
}

fn read_code(code: [u8], language: Language) -> (Kind, Extent) {
  claim result.1.size > 0

  for shape in Shape.all {
    if code.starts_with(shape.opener) { return (:open(shape), Extent { size: 1 }) }
    if code.starts_with(shape.closer) { return (:close(shape), Extent { size: 1 }) }
  }

  if code[0].is_digit() { return (:number, Extent { size: number_size(code) }) }
  if language == :css and css_letters.has(code[0]) {
    return (:word, Extent { size: code.skip(0, css_letters) })
  }

  if word_size(code) > 0 { return (:word, Extent { size: word_size(code) }) }
  size = operators.first_where(operator => code.starts_with(operator))?.size else 1
  (operator_kind(code[..size].utf8_lossy(), language), Extent { size })
}

table operator_kind(text: Str, language: Language) -> Kind {
  "->"                        | :java or :kotlin or :rust       => :arrow
  "=>"                        | :csharp or :dart or :javascript => :arrow
  ".."                        | :dart                           => :dot
  "."                         | :php or :css                    => :symbol
  "." or "?." or "->" or "::" | _                               => :dot
  _                           | _                               => :symbol
}

// A word may have any letters, such as those of Yoruba or Igbo.
fn word_size(code: [u8]) -> Int {
  for at, byte in code {
    is_letter = match byte {
      'a'..='z' | 'A'..='Z' | '0'..='9' | '_' | '$' => true
      128..=255 => not code[at..].starts_with(no_break_space)
        and not ["“", "‘"].any(quote => code[at..].starts_with(quote))
      else => false
    }

    if not is_letter { return at }
  }

  code.size
}

// A number may have a point in it, or C++'s separators, as in 1'000.5 and 0xFF'FF.
fn number_size(code: [u8]) -> Int {
  var size = word_size(code)
  while code[size..] is ['.' | '\'', '0'..='9', ..]
      or (code is ['0', 'x' | 'X', ..] and code[size..] is ['\'', 'a'..='f' | 'A'..='F', ..]) {
    size += 1 + word_size(code[size + 1..])
  }

  size
}
