// Pairs up a program's brackets. People ask about code that's broken, so some may have no partner.
import ./tokens { Shape, Token }

// The positions of two tokens.
pub data Pair { open: Int, close: Int, shape: Shape }

pub fn pair_up(code: [Token]) -> List<Pair> {
  // Only real brackets are paired, and never a string or a comment.
  claim every pair in result { joins_brackets(pair, code) }
  claim never_cross(result)

  // In balanced code, each closer is paired with the nearest opener that's still open.
  claim if is_balanced(code) { are_closers_paired(result, code, code.size) }

  // So there, no bracket is left without a partner.
  claim if is_balanced(code) {
    every at in 0..code.size {
      if is_bracket(code[at]) { is_paired(at, result) }
    }
  }

  // However broken the rest is, a ( or a [ is paired if the next bracket is its closer.
  claim every pair: Pair {
    if is_innermost(pair, code) { result.has(pair) }
  }

  var pairs = List<Pair>(), waiting = List<Int>()
  var closers_left = code.count(token => token.kind == :close(:curly))
  var openers_left = code.count(token => token.kind == :open(:curly))
  proof braces_add_up(code, code.size)
  for at, token in code {
    invariant every pair in pairs { joins_brackets(pair, code) and pair.close < at }
    invariant every open in waiting { 0 <= open < at }
    invariant every j in 0..waiting.size {
      every i in 0..j { waiting[i] < waiting[j] }
    }

    invariant every open in waiting {
      every pair in pairs { open < pair.open or pair.close < open }
    }

    // In balanced code no brace is ever spare, so the indents play no part.
    invariant if is_balanced(code) { openers_left == closers_left }
    invariant if is_balanced(code) { waiting == still_open(code, at) }
    invariant if is_balanced(code) { are_closers_paired(pairs, code, at) }
    invariant if is_balanced(code) {
      every i in 0..at {
        if is_bracket(code[i]) { is_paired(i, pairs) or waiting.has(i) }
      }
    }

    invariant every pair: Pair {
      if is_innermost(pair, code) and pair.open < at <= pair.close { waiting.last() == pair.open }
    }

    if token.kind is :open(_) { waiting.push(at) }
    :close(shape) = token.kind else continue
    found = if shape == :curly {
      find_brace(code, waiting, token.indent, openers_left - closers_left)
    } else {
      find_bracket(code, waiting, shape)
    }

    if shape == :curly { closers_left -= 1 }
    depth = found else continue
    openers_left -= waiting[depth..].count(open => code[open].kind == :open(:curly))
    pairs.push(Pair { open: waiting[depth], close: at, shape })
    waiting.truncate(depth)
  }

  pairs
}

spec fn joins_brackets(pair: Pair, code: [Token]) -> Bool {
  0 <= pair.open < pair.close < code.size
    and code[pair.open].kind == :open(pair.shape)
    and code[pair.close].kind == :close(pair.shape)
}

// Of any two pairs, one is before the other or inside it.
spec fn never_cross(pairs: [Pair]) -> Bool {
  every j in 0..pairs.size {
    every i in 0..j { is_before_or_inside(pairs[i], pairs[j]) }
  }
}

spec fn is_before_or_inside(a: Pair, b: Pair) -> Bool {
  a.close < b.open or (b.open < a.open and a.close < b.close)
}

spec fn is_bracket(token: Token) -> Bool { token.kind is :open(_) | :close(_) }

spec fn is_paired(at: Int, pairs: [Pair]) -> Bool {
  any pair in pairs { pair.open == at or pair.close == at }
}

// The positions of the openers that are open just before `end`, if each closer closes the latest.
spec fn still_open(code: [Token], end: Int) -> [Int] {
  require 0 <= end <= code.size
  claim every open in result { 0 <= open < end }

  if end == 0 { return [] }
  before = still_open(code, end - 1)
  match code[end - 1].kind {
    :open(_) => before + [end - 1]
    :close(_) if before.size > 0 => before[..before.size - 1]
    else => before
  }
}

// Each closer has the shape of the nearest opener that's still open, and none is open at the end.
spec fn is_balanced(code: [Token]) -> Bool {
  is_nested(code, code.size) and still_open(code, code.size).is_empty()
}

spec fn is_nested(code: [Token], end: Int) -> Bool {
  require end <= code.size

  every at in 0..end {
    if code[at].kind is :close(shape) {
      still_open(code, at).last() is some(open) and code[open].kind == :open(shape)
    }
  }
}

spec fn are_closers_paired(pairs: [Pair], code: [Token], end: Int) -> Bool {
  require end <= code.size

  every at in 0..end {
    if code[at].kind is :close(_) {
      any pair in pairs {
        pair.close == at and still_open(code, at).last() == pair.open
      }
    }
  }
}

spec fn is_innermost(pair: Pair, code: [Token]) -> Bool {
  joins_brackets(pair, code)
    and pair.shape != :curly
    and every at in pair.open + 1..pair.close { not is_bracket(code[at]) }
}

proof fn braces_add_up(code: [Token], end: Int) {
  require 0 <= end <= code.size
  claim if is_nested(code, end) {
    code[..end].count(token => token.kind == :open(:curly))
      == code[..end].count(token => token.kind == :close(:curly))
        + still_open(code, end).count(open => code[open].kind == :open(:curly))
  }

  if end > 0 { braces_add_up(code, end - 1) }
}

// A ) or a ] never reaches out of its braces, so a missing one spoils only its own block.
fn find_bracket(code: [Token], waiting: [Int], shape: Shape) -> Int? {
  depth = try waiting.find_last_where(
    open => code[open].kind == :open(shape) or code[open].kind == :open(:curly)
  )
  if code[waiting[depth]].kind == :open(shape) { depth } else { none }
}

// A } closes the nearest {. But if the braces don't add up, the indents say which one is spare.
fn find_brace(code: [Token], waiting: [Int], indent: Int, spare_openers: Int) -> Int? {
  nearest = try waiting.find_last_where(open => code[open].kind == :open(:curly))
  if spare_openers < 0 and indent > code[waiting[nearest]].indent { return none }
  if spare_openers <= 0 { return nearest }
  waiting.find_last_where(open => code[open].kind == :open(:curly) and code[open].indent <= indent)
    else nearest
}

// The positions of the brackets that have no partner.
pub fn strays(code: [Token], pairs: [Pair]) -> List<Int> {
  claim every at in result { 0 <= at < code.size }
  claim every at in 0..code.size {
    result.has(at) == (is_bracket(code[at]) and not is_paired(at, pairs))
  }

  paired = Set.of(pairs.flat_map(pair => [pair.open, pair.close]))
  var found = List<Int>()
  prove every at in 0..code.size { paired.has(at) == is_paired(at, pairs) }
  for at, token in code {
    invariant every stray in found { 0 <= stray < at }

    if token.kind is :open(_) | :close(_) and not paired.has(at) { found.push(at) }
  }

  found
}

// For each token, the position of the last token of the group that it opens, or else its own.
pub fn group_ends(code: [Token], pairs: [Pair]) -> List<Int> {
  var ends = List.filled_by(code.size, at => Int(at))
  for pair in pairs { ends[pair.open] = pair.close }

  // A { that's never closed takes the lines that are indented under it.
  closers = Set.of(pairs.map(pair => pair.close))
  for open in reverse strays(code, pairs) {
    brace = code[open]
    if brace.kind != :open(:curly) { continue }
    while code.get(ends[open] + 1) is some(next) and not closers.has(ends[open] + 1) {
      if next.line > brace.line and next.indent <= brace.indent { break }
      ends[open] = ends[ends[open] + 1]
    }
  }

  ends
}
