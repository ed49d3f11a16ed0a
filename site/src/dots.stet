// Tells whether a word follows a dot, which may be written `.`, `?.`, `->` or `::`. The three ways
// to ask differ over JavaScript's private names, such as the `count` of `this.#count`.
import ./tokens { Token }

// A private name is no member here. It can only be a field of the class that it's in, so it's
// looked up and assigned just as a bare name is.
pub fn is_member(code: [Token], at: Int) -> Bool { code.get(at - 1)?.kind == :dot }

// The dot's position. This looks past a #, since a chain runs on through a private name.
pub fn dot_before(code: [Token], at: Int) -> Int? {
  first = if code.get(at - 1)?.text == "#" { at - 1 } else { at }
  if is_member(code, first) { first - 1 } else { none }
}

// Whether a word is a field's name, and so no keyword. A # says so even with no dot, as in
// `#new in a`. This is asked while the code is being cut, so `all` may still have comments.
pub fn names_field(all: [Token], at: Int) -> Bool {
  mark = all[..at].find_last_where(token => token.kind != :comment) else return false
  is_member(all, mark + 1) or all[mark].text == "#"
}
