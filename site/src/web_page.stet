// Finds the code in a web page, which is what its scripts and styles hold.
import ./language { Language }
import ./prose

// A style is CSS, whichever language the code is in.
pub type Content = code | style | html | comment

// Each section begins where the one before it ends.
pub data Section { end: Int, content: Content }

const elements = ["script", "style"]

// Anything but a web page is one section of code. PHP has its own way to tell code from HTML.
pub fn sections(source: [u8], language: Language) -> List<Section> {
  all_code: List<Section> = [Section { end: source.size, content: :code }]
  if language == :php or not starts_with_tag(source) { return all_code }

  page = source.lower_ascii()
  var found = List<Section>(), at = 0, has_element = false
  while page[at..].find('<') is some(offset) {
    at += offset
    rest = page[at..]
    var content = Content.code, size = 0
    if rest.starts_with("<!--") {
      (content, size) = (:comment, prose.through(rest, "-->").size)
    } else if rest.starts_with("<?") {
      // The page may be PHP after all, and this is where the clues to that are.
      size = prose.through(rest, "?>").size
    } else {
      at += if is_tag(rest) { tag_size(rest) } else { 1 }
      name = elements.first_where(element => opens(rest, element)) else continue

      // As in a browser, the closing tag counts even in a string or a comment.
      size = page[at..].find_bytes("</{name}") else page.size - at
      if name == "style" { content = :style }
      has_element = true
    }

    found.push(Section { end: at, content: :html })
    at += size
    found.push(Section { end: at, content })
  }

  found.push(Section { end: page.size, content: :html })
  if has_element { found } else { all_code }
}

// Comments may come first, and so may an editor's byte order mark.
fn starts_with_tag(source: [u8]) -> Bool {
  var at = 0
  while at < source.size {
    if source[at..].starts_with("<!--") {
      at += prose.through(source[at..], "-->").size
    } else if source[at] <= ' ' or source[at] >= 128 {
      at += 1
    } else {
      break
    }
  }

  is_tag(source[at..])
}

fn is_tag(html: [u8]) -> Bool { html is ['<', 'a'..='z' | 'A'..='Z' | '/' | '!', ..] }

// Whether this begins with the tag that opens an element of that name.
pub fn opens(html: [u8], name: Str) -> Bool {
  html.starts_with_no_case_ascii("<{name}")
    and html[name.size + 1..] is [] | [0..=' ' | '/' | '>', ..]
}

// A tag that has lost its > ends where the next one begins.
fn tag_size(tag: [u8]) -> Int {
  var at = 1
  while at < tag.size and tag[at] != '<' {
    if tag[at] == '>' { return at + 1 }
    at += if tag[at] == '=' { value_size(tag[at..]) else 1 } else { 1 }
  }

  at
}

// As in ="a > b". It's none if a quote is missing, so that the tags after it aren't swallowed.
fn value_size(html: [u8]) -> Int? {
  if html is not ['=', '"' | '\'', ..] { return none }
  end = 3 + try html[2..].find_where(byte => byte == html[1] or byte == '\n')
  is_closed = html[end - 1] == html[1] and html[end..] is [0..=' ' | '/' | '>', ..]
  if is_closed { end } else { none }
}

// HTML is cut into pieces to tap, at its spaces and around its tags.
pub fn piece_size(html: [u8]) -> Int {
  require html.size > 0

  claim result > 0

  for at in 1..html.size {
    if html[at] <= ' ' or html[at] == '<' or html[at - 1] == '>' { return at }
  }

  html.size
}
