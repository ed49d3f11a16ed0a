// Cuts a program into tokens. A string or a comment is one token, which doesn't keep its text. The
// code that works out selections is given only tokens, so it can't see a bracket inside either.
import ./jsx
import ./keywords
import ./language { Language }
import ./patterns
import ./php_text
import ./prose { Extent, blanks }
import ./regions
import ./web_page

pub table Shape | opener: Str | closer: Str {
  round         | "("         | ")"
  square        | "["         | "]"
  curly         | `{`         | `}`
}

// A dot reaches for a member, and an arrow leads to a lambda's body. "->" may be either.
// Markup is all the HTML between two pieces of PHP, and html is one word or tag of a web page.
pub type Kind =
  | word
  | number
  | symbol
  | dot
  | arrow
  | open(Shape)
  | close(Shape)
  | string
  | comment
  | markup
  | html

pub fn Kind.is_prose(self) -> Bool { self is :string | :comment | :markup | :html }

pub type Token {
  pub readonly kind: Kind,
  pub readonly text: Text,
  // These are offsets in the source's bytes, and `end` is just past the token.
  pub readonly start: Int,
  pub readonly end: Int,
  // Lines count from 1, as they do everywhere in this program.
  pub readonly line: Int,
  pub readonly last_line: Int,
  // How far the token's line is indented.
  pub readonly indent: Int,
  pub readonly is_closed: Bool,
  // A name is any word but a keyword.
  pub readonly is_name: Bool,
  // Whether it's in a web page's style, and so was read as CSS.
  pub readonly is_in_style: Bool,
}
  claim if @kind is :string | :comment | :markup | :html { @text == "" }

const css_letters = ascii_set_where(c => c is 'a'..='z' | 'A'..='Z' | '0'..='9' | '_' | '-')
const no_break_space = "\u{a0}"
const tab_width = 4

// Longer ones come first. ">>" is left out, since it also ends types such as List<List<Int>>.
const operators = [
  ">>>=", "&&=", "||=", "~/=", "&^=",
  "===", "!==", "<<=", ">>=", "??=", "**=", "...", "==", "!=", "<=", ">=", "+=", "-=", "*=", "/=",
  "%=", "&=", "|=", "^=", ".=", ":=", "++", "--", "&&", "||", "<<", "->", "=>", "::", "?.", "??",
  "..",
]

// Each token has some bytes, and comes after the ones before it.
pub spec fn are_in_order(all: [Token]) -> Bool {
  every j in 0..all.size {
    0 <= all[j].start < all[j].end and every i in 0..j { all[i].end <= all[j].start }
  }
}

// Where the next token begins.
pub data Place {
  // The source from here to the end of its section.
  rest: [u8],
  at: Int,
  line: Int,
  // The tokens so far, without any comments at their end.
  before: [Token],
  // Whether nothing has come yet, not even a comment.
  is_first: Bool,
}

// What counts as a string or a comment.
data Syntax { language: Language, rivals: [Language], has_regions: Bool }

// `rivals` are other languages that the source may be in, whose strings and comments count too.
// With `until`, it gives only the tokens that begin before that byte.
pub fn scan(
  source: Str,
  language: Language,
  rivals: [Language] = [],
  until: Int? = none,
) -> List<Token> {
  claim are_in_order(result)

  code = source.bytes
  var tokens = List<Token>(), at = 0, line = 1, indent = indent_of(code)
  var code_end = 0, section = 0
  sections = web_page.sections(code, language)
  for_code = Syntax { language, rivals, has_regions: regions.are_in_use(code, language) }
  for_style = Syntax { language: :css, rivals: [], has_regions: false }
  stop = min(code.size, until else code.size)
  while at < stop {
    invariant 0 <= at and are_in_order(tokens) and every token in tokens { token.end <= at }

    while sections[section].end <= at { section += 1 }
    rest = code[at..sections[section].end]
    if rest[0] == '\n' { (line, indent) = (line + 1, indent_of(rest[1..])) }
    if space_size(rest) > 0 {
      at += space_size(rest)
      continue
    }

    here = Place { rest, at, line, before: tokens[..code_end], is_first: tokens.is_empty() }
    content = sections[section].content
    syntax = if content == :style { for_style } else { for_code }
    (kind, extent) = match content {
      :html => (Kind.html, Extent { size: web_page.piece_size(rest) })
      :comment => (Kind.comment, prose.through(rest, "-->"))
      :code | :style => read_prose(here, syntax) else read_code(rest, syntax.language)
    }

    end = at + extent.size
    text = if kind.is_prose() { "" } else { code[at..end].utf8_lossy() }
    last_line = line + code[at..end].count(byte => byte == '\n')
    tokens.push(Token {
      kind,
      text,
      start: at,
      end,
      line,
      last_line,
      indent,
      is_closed: extent.is_closed,
      is_name: kind == :word and not keywords.is_reserved(text, syntax.language),
      is_in_style: content == :style,
    })

    (at, line) = (end, last_line)
    if kind != :comment { code_end = tokens.size }
  }

  tokens
}

// The width of the space at the start of a line.
pub fn indent_of(line: [u8]) -> Int {
  var at = 0, width = 0
  while at < line.size and (blanks.has(line[at]) or line[at..].starts_with(no_break_space)) {
    width += if line[at] == '\t' { tab_width } else { 1 }
    at += space_size(line[at..])
  }

  width
}

fn space_size(code: [u8]) -> Int {
  if code[0] <= ' ' {
    1
  } else if code.starts_with(no_break_space) {
    no_break_space.size
  } else {
    0
  }
}

fn read_prose(here: Place, syntax: Syntax) -> (Kind, Extent)? {
  claim if result is some((_, extent)) { extent.size > 0 }

  // These depend on what's around them, and each has a module with the whole of its rule.
  in_context = match (syntax.language, here.rest[0]) {
    (:php, _) => php_text.read(here).map(it => (Kind.markup, it))
    (_, '#') if syntax.has_regions => regions.read(here.rest).map(it => (Kind.comment, it))
    (:javascript, '/') => patterns.read(here).map(it => (Kind.string, it))
    (:javascript, _) if jsx.is_apostrophe(here) and not jsx.follows_string_lead(here) => return none
    (:javascript, '"' | '\'') => jsx.read_wrapped_attribute(here).map(it => (Kind.string, it))
    else => none
  }

  in_context
    else read_rival_prose(here, syntax.rivals)
    else read_plain_prose(here.rest, syntax.language)
}

// A string or a comment that's known by its first characters alone.
fn read_plain_prose(code: [u8], language: Language) -> (Kind, Extent)? {
  if prose.comment(code, language) is some(extent) { return (:comment, extent) }
  (:string, try prose.string(code, language))
}

// The longest string or comment that any of these languages would read here.
fn read_rival_prose(here: Place, rivals: [Language]) -> (Kind, Extent)? {
  claim if result is some((_, extent)) { extent.size > 0 }

  // #include is far likelier to be C than a comment in PHP.
  if rivals.is_empty() or here.rest.starts_with("#include") or jsx.is_apostrophe(here) {
    return none
  }

  var longest: (Kind, Extent)? = none
  for rival in rivals {
    (kind, extent) = read_plain_prose(here.rest, rival) else continue

    // A comment that this language never closes, such as /* src/*.c */, isn't in this language.
    if kind == :comment and not extent.is_closed { continue }
    if extent.size > (longest?.1.size else 0) { longest = (kind, extent) }
  }

  longest
}

// Whether `scan` might cut this token differently if it were given these rivals.
pub fn is_disputed(token: Token, source: Str, rivals: [Language]) -> Bool {
  rest = source.bytes[token.start..]
  alone = Place { rest, at: token.start, line: token.line, before: [], is_first: true }
  read_rival_prose(alone, rivals) is some((_, extent)) and token.start + extent.size != token.end
}

// Whether this is a keyword that a value comes after, such as `return`.
pub fn leads_value(token: Token) -> Bool { keywords.leads.has(token.text) and not token.is_name }

fn read_code(code: [u8], language: Language) -> (Kind, Extent) {
  claim result.1.size > 0

  for shape in Shape.all {
    if code.starts_with(shape.opener) { return (:open(shape), Extent { size: 1 }) }
    if code.starts_with(shape.closer) { return (:close(shape), Extent { size: 1 }) }
  }

  if code[0].is_digit() { return (:number, Extent { size: number_size(code) }) }
  if language == :css and css_letters.has(code[0]) {
    return (:word, Extent { size: code.skip(0, css_letters) })
  }

  letter_count = word_size(code)
  if letter_count > 0 { return (:word, Extent { size: letter_count }) }
  size = operators.first_where(operator => code.starts_with(operator))?.size else 1
  (operator_kind(code[..size].utf8_lossy(), language), Extent { size })
}

table operator_kind(text: Str, language: Language) -> Kind {
  "->"                        | :java or :kotlin or :rust       => :arrow
  "=>"                        | :csharp or :dart or :javascript => :arrow
  ".."                        | :dart                           => :dot
  "."                         | :php or :css                    => :symbol
  "." or "?." or "->" or "::" | _                               => :dot
  _                           | _                               => :symbol
}

// A word may have any letters, such as those of Yoruba or Igbo.
fn word_size(code: [u8]) -> Int {
  for at, byte in code {
    is_letter = match byte {
      'a'..='z' | 'A'..='Z' | '0'..='9' | '_' | '$' => true
      128..=255 => not code[at..].starts_with(no_break_space)
        and not ["“", "‘"].any(quote => code[at..].starts_with(quote))
      else => false
    }

    if not is_letter { return at }
  }

  code.size
}

// A number may have a point in it, or C++'s separators, as in 1'000.5 and 0xFF'FF.
fn number_size(code: [u8]) -> Int {
  var size = word_size(code)
  while code[size..] is ['.' | '\'', '0'..='9', ..]
      or (code is ['0', 'x' | 'X', ..] and code[size..] is ['\'', 'a'..='f' | 'A'..='F', ..]) {
    size += 1 + word_size(code[size + 1..])
  }

  size
}
