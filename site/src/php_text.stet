// The text of a PHP file, which is all that's outside `<?php … ?>`.
import ./prose { Extent, blanks }
import ./tokens { Place }

const byte_order_mark = "\u{feff}"

// The text that begins here, up to and including the tag that begins the next code.
pub fn read(here: Place) -> Extent? {
  code = here.rest
  if not code.starts_with("?>") and not begins_file(here) { return none }
  at = code.find_bytes("<?") else return Extent { size: code.size }
  tag = ["<?php", "<?="].first_where(start => code[at..].starts_with(start)) else "<?"
  Extent { size: at + tag.size }
}

// PHP is often pasted without its opening tag, so a file may begin with code or with text.
fn begins_file(here: Place) -> Bool {
  if not here.before.is_empty() { return false }

  // No code begins with a <, apart from a heredoc. That holds after comments too.
  if here.rest[0] == '<' and not here.rest.starts_with("<<<") { return true }
  if not here.is_first { return false }
  source = here.rest.strip_prefix(byte_order_mark) else here.rest
  source.trim_start() is ['<', 'a'..='z' | 'A'..='Z' | '!', ..] or opens_before_closing(source)
}

// Whether a `<?` comes before any `?>`.
fn opens_before_closing(source: [u8]) -> Bool {
  if not source.contains("<?") { return false }
  var at = 0
  while at < source.size and not source[at..].starts_with("?>") {
    if source[at..].starts_with("<?") { return true }
    found = prose.comment(source[at..], :php)
      else prose.string(source[at..], :php)
      else Extent { size: 1 }

    // A tag counts even in what looks like a string, such as all that follows the it of "it's".
    has_tag = source[at..at + found.size].contains("<?")
    if has_tag and not fits_in_code(source, at, found) { return true }
    at += found.size
  }

  false
}

// Whether a string or a comment stands where PHP could have one.
fn fits_in_code(source: [u8], at: Int, found: Extent) -> Bool {
  start = source[..at].find_last_where(byte => not blanks.has(byte)).map(last => last + 1) else 0
  (before, after) = (source[..start], source[source.skip(at + found.size, blanks)..])
  has_lead = "\n=([,.;\{}?>".has(before.last() else '\n')
    or [" :", "echo", "print", "return", "case"].any(lead => before.ends_with(lead))
  has_sequel = source[at] is '/' | '#' or "\n;,.)]:?=".has(after.first() else '\n')
  found.is_closed and has_lead and has_sequel
}
