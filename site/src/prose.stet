// Finds the ends of strings and comments, which are the parts of a program that aren't code.
// Each function reads the one that its text begins with, and knows nothing of what came before.
import ./language { Language }
import ./patterns
import ./quotes { Quote }

pub data Extent { size: Int, is_closed: Bool = true }

// What a string's reader is in the middle of.
type Nest = text(Quote) | hole

pub const letters = ascii_set_where(c => c is 'a'..='z' | 'A'..='Z' | '0'..='9' | '_')
pub const blanks = ascii_set(" \t")
const heredoc_padding = ascii_set(" '\"")

// How many one-line strings may be inside each other at a line end. With no such bound, each hole
// that was left open would be read to the end of the code, with all the later ones inside it.
const max_wrapped_strings = 4

pub fn comment(code: [u8], language: Language) -> Extent? {
  match code {
    ['/', '*', ..] => block_comment(code, language.nests_comments)
    ['/', '/', ..] if language != :css => line_comment(code, language)
    ['#', ..] if language == :php and not code.starts_with("#[") => line_comment(code, language)
    // Scripts and styles are often pasted with the HTML around them.
    ['<', '!', '-', '-', ..] if language is :javascript | :css => through(code, "-->")
    else => none
  }
}

pub fn through(code: [u8], closer: Str) -> Extent {
  at = code.find_bytes(closer) else return Extent { size: code.size, is_closed: false }
  Extent { size: at + closer.size }
}

fn line_comment(code: [u8], language: Language) -> Extent {
  for at in 1..code.size {
    is_continued = language is :c | :cpp and code[at - 1] == '\\'
    if code[at] == '\n' and not is_continued { return Extent { size: at } }
    if language == :php and code[at..].starts_with("?>") { return Extent { size: at } }
  }

  Extent { size: code.size }
}

fn block_comment(code: [u8], can_nest: Bool) -> Extent {
  var at = 2, depth = 1
  while at < code.size and depth > 0 {
    match code[at..] {
      ['*', '/', ..] => (at, depth) = (at + 2, depth - 1)
      ['/', '*', ..] if can_nest => (at, depth) = (at + 2, depth + 1)
      else => at += 1
    }
  }

  Extent { size: at, is_closed: depth == 0 }
}

// A string takes in its holes, and any strings inside those.
pub fn string(code: [u8], language: Language) -> Extent? {
  claim if result is some(extent) { extent.size > 0 }

  if language == :php and code.starts_with("<<<") { return heredoc(code) }
  quote = try quotes.opening(code, language)
  whole = quoted(code, quote, language, _ => {})

  // Alone, one of these is an apostrophe or a mark for inches.
  if not whole.is_closed and quote.opener is "’" | "”" { return none }
  if quote.hole is none { return whole }

  // A hole that was left open shouldn't swallow the code after its string. It may seem to be closed
  // by a later brace, and its string by the quote that opens another.
  is_wrapped = not quote.spans_lines and code[..whole.size].has('\n')
  if whole.is_closed and not (is_wrapped and leaves_open(code[whole.size..], language)) {
    return whole
  }

  quoted(code, Quote { ..quote, hole: none }, language, _ => {})
}

// Whether the rest of a line has a string that's never closed.
fn leaves_open(code: [u8], language: Language) -> Bool {
  line_end = code.find('\n') else code.size
  var at = 0
  while at < line_end {
    if quotes.opening(code[at..], language) is some(quote) {
      found = quoted(code[at..], quote, language, _ => {})
      if not found.is_closed { return true }
      at += found.size
    } else {
      at += comment(code[at..], language)?.size else 1
    }
  }

  false
}

// For each byte of a string, whether it's code in one of its holes.
pub fn hole_mask(code: [u8], language: Language) -> List<Bool> {
  var is_code = List.filled(code.size, false)
  quote = quotes.opening(code, language) else return is_code

  // Any Rust string may be a format. Elsewhere a hole may have been meant, in the wrong quotes.
  hole: Text = copy quote.hole else if language == :rust { `{` } else { `${` }
  _ = quoted(code, Quote { ..quote, hole }, language, at => { is_code[at] = true })
  is_code
}

// `on_code` is given each position in a hole that isn't inside a further string or a comment.
fn quoted(code: [u8], outer: Quote, language: Language, on_code: fn(Int)) -> Extent {
  claim if outer.opener.size > 0 and code.size > 0 { result.size > 0 }

  var nests: List<Nest> = [:text(outer)]
  var at: Int = outer.opener.size
  while at < code.size and nests.last() is some(nest) {
    invariant at >= outer.opener.size

    if code[at] == '\n' and not passes_line_end(nests) { break }
    if nest == :hole { on_code(at) }
    at += match copy nest {
      :text(quote) => step_in_text(code[at..], quote, edit nests)
      :hole => step_in_hole(code[..at], code[at..], language, edit nests)
    }
  }

  Extent { size: min(at, code.size), is_closed: nests.is_empty() }
}

fn passes_line_end(nests: [Nest]) -> Bool {
  if nests.last() is some(:text(quote)) { return quote.spans_lines }
  nests.count(nest => nest is :text(quote) and not quote.spans_lines) <= max_wrapped_strings
}

// Each step returns the number of bytes that it read.
fn step_in_text(code: [u8], quote: Quote, edit nests: List<Nest>) -> Int {
  if quote.escape == :backslash and code[0] == '\\' { return 2 }
  if quote.escape == :doubling and code.starts_with(`""`) { return 2 }

  // In Kotlin's """say "hi"""", it's the last three quotes that close the string.
  if quote.escape == :raw and quote.closer == `"""` and code.starts_with(`""""`) { return 1 }
  closer = if quote.other_closer is some(other) and code.starts_with(other) {
    other
  } else {
    quote.closer
  }

  if code.starts_with(closer) {
    _ = nests.pop()
    return closer.size
  }

  hole = quote.hole else return 1
  if not code.starts_with(hole) { return 1 }
  if code.starts_with(`{{`) { return 2 }
  nests.push(:hole)
  hole.size
}

fn step_in_hole(before: [u8], code: [u8], language: Language, edit nests: List<Nest>) -> Int {
  if comment(code, language) is some(found) { return found.size }
  may_be_pattern = language == :javascript and code[0] == '/'
  if may_be_pattern and patterns.read_in_hole(before, code) is some(found) { return found.size }
  if quotes.opening(code, language) is some(quote) {
    nests.push(:text(quote))
    return quote.opener.size
  }

  if code[0] == '{' { nests.push(:hole) }
  if code[0] == '}' { _ = nests.pop() }
  1
}

// PHP's <<<END runs to the next line that begins with the word END.
fn heredoc(code: [u8]) -> Extent? {
  start = code.skip(3, heredoc_padding)
  label = code[start..code.skip(start, letters)]
  if label.is_empty() { return none }
  for at, byte in code {
    if byte != '\n' { continue }
    word = code.skip(at + 1, blanks)
    end = code.skip(word, letters)
    if code[word..end] == label { return Extent { size: end } }
  }

  Extent { size: code.size, is_closed: false }
}
