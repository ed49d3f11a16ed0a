// The ways in which each language opens and closes a string.
import ./language { Language }

// How a string holds its own closing quote.
pub type Escape = backslash | doubling | raw

pub data Quote {
  opener: Text,
  closer: Text,
  other_closer: Text? = none,
  escape: Escape = :backslash,
  spans_lines: Bool = false,
  // What begins a piece of code inside the string, such as "${".
  hole: Text? = none,
}

const triple = "\"\"\""
const dollar_hole = `${`
const hashes = ascii_set("#")
const double_quotes = ascii_set(`"`)
const cpp_delimiter = ascii_set_where(c => c > ' ' and c is not '(' | ')' | '\\')

// Phone keyboards put in curly quotes, facing whichever way suits the character before.
const curly_pairs = [("“", "”"), ("‘", "’")]

// Returns the kind of string that `code` begins with, if it begins with one.
pub fn opening(code: [u8], language: Language) -> Quote? {
  claim if result is some(quote) { quote.opener.size > 0 and code.size > 0 }

  if curly(code) is some(quote) { return quote }

  match language {
    :c | :css => plain(code)
    :cpp => cpp_raw(code) else plain(code)
    :csharp => csharp(code)
    :dart => dart(code)
    :go => long(code, "`", :raw) else plain(code)
    :java => long(code, triple, :backslash) else plain(code)
    :javascript => with_holes(long(code, "`", :backslash)) else plain(code)
    :kotlin => backticks(code) else with_holes(long(code, triple, :raw) else plain(code))
    :php => backticks(code) else php(code)
    :rust => rust_raw(code) else rust(code)
  }
}

fn plain(code: [u8]) -> Quote? {
  match code {
    ['"', ..] => Quote { opener: `"`, closer: `"` }
    ['\'', ..] => Quote { opener: "'", closer: "'" }
    else => none
  }
}

fn curly(code: [u8]) -> Quote? {
  // This is asked of every token, and nearly all begin with ASCII.
  if code is [0..=127, ..] { return none }
  for (left, right) in curly_pairs {
    if code.starts_with(left) {
      return Quote { opener: left, closer: right, other_closer: left }
    }

    if code.starts_with(right) {
      return Quote { opener: right, closer: left, other_closer: right }
    }
  }

  none
}

// These hold a shell command in PHP, and a name of any characters in Kotlin.
fn backticks(code: [u8]) -> Quote? {
  if code.starts_with("`") { Quote { opener: "`", closer: "`", escape: :raw } } else { none }
}

fn long(code: [u8], mark: Str, escape: Escape) -> Quote? {
  if not code.starts_with(mark) { return none }
  Quote { opener: mark, closer: mark, escape, spans_lines: true }
}

fn with_holes(take quote: Quote?) -> Quote? { Quote { ..try quote, hole: dollar_hole } }

// As in R"end(text)end".
fn cpp_raw(code: [u8]) -> Quote? {
  prefix = try [`R"`, `LR"`, `uR"`, `UR"`, `u8R"`].first_where(start => code.starts_with(start))
  end = code.skip(prefix.size, cpp_delimiter)
  if code.get(end) != '(' { return none }
  delimiter = code[prefix.size..end].utf8_lossy()
  Quote {
    opener: "{prefix}{delimiter}(",
    closer: "){delimiter}\"",
    escape: :raw,
    spans_lines: true,
  }
}

fn csharp(code: [u8]) -> Quote? {
  quote_count = code.skip(0, double_quotes)
  if quote_count >= 3 { return long(code, `"`.repeat(quote_count), :raw) }
  if code.starts_with("${triple}") {
    fence = `"`.repeat(code.skip(1, double_quotes) - 1)
    return Quote { opener: "${fence}", closer: fence, escape: :raw, spans_lines: true, hole: `{` }
  }

  prefix =
    [`$@"`, `@$"`, `@"`, `$"`].first_where(start => code.starts_with(start)) else return plain(code)
  Quote {
    opener: prefix,
    closer: `"`,
    escape: if prefix.has('@') { :doubling } else { :backslash },
    spans_lines: prefix.has('@'),
    hole: if prefix.has('$') { `{` } else { none },
  }
}

fn dart(code: [u8]) -> Quote? {
  rest = code.strip_prefix("r") else code
  quote = try (long(rest, triple, :backslash) else long(rest, "'''", :backslash) else plain(rest))
  if rest.size == code.size { return with_holes(quote) }
  Quote { ..quote, opener: "r{quote.opener}", escape: :raw }
}

fn php(code: [u8]) -> Quote? {
  Quote { ..try plain(code), spans_lines: true, hole: if code[0] == '"' { `{$` } else { none } }
}

// As in r#"text"#.
fn rust_raw(code: [u8]) -> Quote? {
  prefix = try ["r", "br"].first_where(start => code.starts_with(start))
  end = code.skip(prefix.size, hashes)
  if code.get(end) != '"' { return none }
  fence = "#".repeat(end - prefix.size)
  Quote { opener: "{prefix}{fence}\"", closer: "\"{fence}", escape: :raw, spans_lines: true }
}

fn rust(code: [u8]) -> Quote? {
  match code {
    ['\'', '\\' | 128..=255, ..] | ['\'', _, '\'', ..] => plain(code)
    // Any other apostrophe begins a lifetime.
    else => long(code, `"`, :backslash)
  }
}
