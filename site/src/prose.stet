// Finds the ends of strings and comments, which are the parts of a program that aren't code.
// Each function looks only at what its text begins with.
import ./language { Language }
import ./quotes { Quote }

pub data Extent { size: Int, is_closed: Bool = true }

// What a string's reader is in the middle of.
type Nest = text(Quote) | hole

const letters = ascii_set_where(c => c is 'a'..='z' | 'A'..='Z' | '0'..='9' | '_')
const blanks = ascii_set(" \t")
const spaces = ascii_set(" \t\n")

const attribute_letters =
  ascii_set_where(c => c is 'a'..='z' | 'A'..='Z' | '0'..='9' | '_' | '-' | ':')

const byte_order_mark = "\u{feff}"
const heredoc_padding = ascii_set(" '\"")

// How many one-line strings may be inside each other at a line end. With no such bound, each hole
// that was left open would be read to the end of the code, with all the later ones inside it.
const max_wrapped_strings = 4

pub fn comment(code: [u8], language: Language) -> Extent? {
  match code {
    ['/', '*', ..] => block_comment(code, language.nests_comments)
    ['/', '/', ..] if language != :css => line_comment(code, language)
    ['#', ..] if language == :php and not code.starts_with("#[") => line_comment(code, language)
    // Scripts and styles are often pasted with the HTML around them.
    ['<', '!', '-', '-', ..] if language is :javascript | :css => through(code, "-->")
    else => none
  }
}

// C#'s #region or #endregion, with the title after it.
pub fn region(code: [u8]) -> Extent? {
  if directive(code) is not "region" | "endregion" { return none }
  Extent { size: code.find('\n') else code.size }
}

// C# may be taken for another language, where a line that begins with #endregion gives it away.
pub fn has_regions(source: [u8], language: Language) -> Bool {
  match language {
    :csharp => true
    :css | :php => false
    else => source.split('\n').list().any(line => directive(line.trim_start()) == "endregion")
  }
}

// The word after a #, or else nothing.
fn directive(code: [u8]) -> [u8] {
  if code is not ['#', ..] { return [] }
  start = code.skip(1, blanks)
  code[start..code.skip(start, letters)]
}

pub fn through(code: [u8], closer: Str) -> Extent {
  at = code.find_bytes(closer) else return Extent { size: code.size, is_closed: false }
  Extent { size: at + closer.size }
}

fn line_comment(code: [u8], language: Language) -> Extent {
  for at in 1..code.size {
    is_continued = language is :c | :cpp and code[at - 1] == '\\'
    if code[at] == '\n' and not is_continued { return Extent { size: at } }
    if language == :php and code[at..].starts_with("?>") { return Extent { size: at } }
  }

  Extent { size: code.size }
}

fn block_comment(code: [u8], can_nest: Bool) -> Extent {
  var at = 2, depth = 1
  while at < code.size and depth > 0 {
    match code[at..] {
      ['*', '/', ..] => (at, depth) = (at + 2, depth - 1)
      ['/', '*', ..] if can_nest => (at, depth) = (at + 2, depth + 1)
      else => at += 1
    }
  }

  Extent { size: at, is_closed: depth == 0 }
}

// A string takes in its holes, and any strings inside those.
pub fn string(code: [u8], language: Language) -> Extent? {
  claim if result is some(extent) { extent.size > 0 }

  if language == :php and code.starts_with("<<<") { return heredoc(code) }
  quote = try quotes.opening(code, language)
  whole = quoted(code, quote, language, _ => {})

  // Alone, one of these is an apostrophe or a mark for inches.
  if not whole.is_closed and quote.opener is "’" | "”" { return none }
  if quote.hole is none { return whole }

  // A hole that was left open shouldn't swallow the code after its string. It may seem to be closed
  // by a later brace, and its string by the quote that opens another.
  is_wrapped = not quote.spans_lines and code[..whole.size].has('\n')
  if whole.is_closed and not (is_wrapped and leaves_open(code[whole.size..], language)) {
    return whole
  }

  quoted(code, Quote { ..quote, hole: none }, language, _ => {})
}

// Whether the rest of a line has a string that's never closed.
fn leaves_open(code: [u8], language: Language) -> Bool {
  line_end = code.find('\n') else code.size
  var at = 0
  while at < line_end {
    if quotes.opening(code[at..], language) is some(quote) {
      found = quoted(code[at..], quote, language, _ => {})
      if not found.is_closed { return true }
      at += found.size
    } else {
      at += comment(code[at..], language)?.size else 1
    }
  }

  false
}

// The value of a JSX attribute, if it runs over a line end. It has no escapes.
pub fn wrapped_attribute(code: [u8]) -> Extent? {
  claim if result is some(extent) { extent.size > 0 }

  if code is not ['"' | '\'', ..] { return none }
  size = 2 + try code[1..].find(code[0])

  // If its own quote was forgotten, this one opens another string, and that string's text follows.
  if code[..size].has('\n') and continues_tag(code[size..]) { Extent { size } } else { none }
}

// Whether a tag's end comes next, or an attribute's value does, after any that have none.
fn continues_tag(code: [u8]) -> Bool {
  var at = 0
  loop {
    start = code.skip(at, spaces)
    match code[start..] {
      ['>', ..] | ['/', '>', ..] | ['{', '.', '.', '.', ..] => return true
      ['=', ..] => return at > 0 and code[code.skip(start + 1, spaces)..] is ['"' | '\'' | '{', ..]
      else => if start == at { return false }
    }

    at = comment(code[start..], :javascript).map(it => start + it.size)
      else code.skip(start, attribute_letters)
    if at == start { return false }
  }
}

// For each byte of a string, whether it's code in one of its holes.
pub fn hole_mask(code: [u8], language: Language) -> List<Bool> {
  var is_code = List.filled(code.size, false)
  quote = quotes.opening(code, language) else return is_code

  // Any Rust string may be a format. Elsewhere a hole may have been meant, in the wrong quotes.
  hole: Text = copy quote.hole else if language == :rust { `{` } else { `${` }
  _ = quoted(code, Quote { ..quote, hole }, language, at => { is_code[at] = true })
  is_code
}

// `on_code` is given each position in a hole that isn't inside a further string or a comment.
fn quoted(code: [u8], outer: Quote, language: Language, on_code: fn(Int)) -> Extent {
  claim if outer.opener.size > 0 and code.size > 0 { result.size > 0 }

  var nests: List<Nest> = [:text(outer)]
  var at: Int = outer.opener.size
  while at < code.size and nests.last() is some(nest) {
    invariant at >= outer.opener.size

    if code[at] == '\n' and not passes_line_end(nests) { break }
    if nest == :hole { on_code(at) }
    at += match copy nest {
      :text(quote) => step_in_text(code[at..], quote, edit nests)
      :hole => step_in_hole(code[..at], code[at..], language, edit nests)
    }
  }

  Extent { size: min(at, code.size), is_closed: nests.is_empty() }
}

fn passes_line_end(nests: [Nest]) -> Bool {
  if nests.last() is some(:text(quote)) { return quote.spans_lines }
  nests.count(nest => nest is :text(quote) and not quote.spans_lines) <= max_wrapped_strings
}

// Each step returns the number of bytes that it read.
fn step_in_text(code: [u8], quote: Quote, edit nests: List<Nest>) -> Int {
  if quote.escape == :backslash and code[0] == '\\' { return 2 }
  if quote.escape == :doubling and code.starts_with(`""`) { return 2 }

  // In Kotlin's """say "hi"""", it's the last three quotes that close the string.
  if quote.escape == :raw and quote.closer == `"""` and code.starts_with(`""""`) { return 1 }
  closer = if quote.other_closer is some(other) and code.starts_with(other) {
    other
  } else {
    quote.closer
  }

  if code.starts_with(closer) {
    _ = nests.pop()
    return closer.size
  }

  hole = quote.hole else return 1
  if not code.starts_with(hole) { return 1 }
  if code.starts_with(`{{`) { return 2 }
  nests.push(:hole)
  hole.size
}

fn step_in_hole(before: [u8], code: [u8], language: Language, edit nests: List<Nest>) -> Int {
  if comment(code, language) is some(found) { return found.size }
  may_be_pattern = language == :javascript and code[0] == '/' and ends_in_operator(before)
  if may_be_pattern and pattern(code) is some(found) { return found.size }
  if quotes.opening(code, language) is some(quote) {
    nests.push(:text(quote))
    return quote.opener.size
  }

  if code[0] == '{' { nests.push(:hole) }
  if code[0] == '}' { _ = nests.pop() }
  1
}

// A hole isn't cut into tokens, so this goes by its last characters. `</` and `/>` are in tags.
fn ends_in_operator(code: [u8]) -> Bool {
  written = code.trim_end()

  // TypeScript's ! touches a value, and leaves it one.
  last = written.find_last_where(byte => byte != '!') else return false
  written[..last + 1].ends_with("=>") or written[last] <= ' ' or "([\{,=:?&|;".has(written[last])
}

// PHP's <<<END runs to the next line that begins with the word END.
fn heredoc(code: [u8]) -> Extent? {
  start = code.skip(3, heredoc_padding)
  label = code[start..code.skip(start, letters)]
  if label.is_empty() { return none }
  for at, byte in code {
    if byte != '\n' { continue }
    word = code.skip(at + 1, blanks)
    end = code.skip(word, letters)
    if code[word..end] == label { return Extent { size: end } }
  }

  Extent { size: code.size, is_closed: false }
}

// JavaScript's /pattern/flags. It's none if the line has no closing slash.
pub fn pattern(code: [u8]) -> Extent? {
  var at = 1, is_in_class = false
  while at < code.size and code[at] != '\n' {
    match code[at] {
      '\\' => at += 1
      '[' => is_in_class = true
      ']' => is_in_class = false
      '/' if not is_in_class => return Extent { size: code.skip(at + 1, letters) }
      else => {}
    }

    at += 1
  }

  none
}

// The HTML of a PHP file, up to and including the tag that begins its next code.
pub fn markup(code: [u8]) -> Extent {
  at = code.find_bytes("<?") else return Extent { size: code.size }
  tag = ["<?php", "<?="].first_where(start => code[at..].starts_with(start)) else "<?"
  Extent { size: at + tag.size }
}

// Whether a PHP file begins with HTML, or has a `<?` before any `?>`.
pub fn begins_with_text(file: [u8]) -> Bool {
  source = file.strip_prefix(byte_order_mark) else file
  if source.trim_start() is ['<', 'a'..='z' | 'A'..='Z' | '!', ..] { return true }
  if not source.contains("<?") { return false }
  var at = 0
  while at < source.size and not source[at..].starts_with("?>") {
    if source[at..].starts_with("<?") { return true }
    found = comment(source[at..], :php) else string(source[at..], :php) else Extent { size: 1 }

    // A tag counts even in what looks like a string, such as all that follows the it of "it's".
    has_tag = source[at..at + found.size].contains("<?")
    if has_tag and not fits_in_code(source, at, found) { return true }
    at += found.size
  }

  false
}

// Whether a string or a comment stands where PHP could have one.
fn fits_in_code(source: [u8], at: Int, found: Extent) -> Bool {
  start = source[..at].find_last_where(byte => not blanks.has(byte)).map(last => last + 1) else 0
  (before, after) = (source[..start], source[source.skip(at + found.size, blanks)..])
  has_lead = "\n=([,.;\{}?>".has(before.last() else '\n')
    or [" :", "echo", "print", "return", "case"].any(lead => before.ends_with(lead))
  has_sequel = source[at] is '/' | '#' or "\n;,.)]:?=".has(after.first() else '\n')
  found.is_closed and has_lead and has_sequel
}
