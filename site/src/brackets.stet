// Pairs up a program's brackets. People ask about code that's broken, so some may have no partner.
import ./tokens { Shape, Token }

// The positions of two tokens.
pub data Pair { open: Int, close: Int, shape: Shape }

pub fn pair_up(code: [Token]) -> List<Pair> {
  // Only real brackets are paired, and never a string or a comment.
  claim every pair in result { joins_brackets(pair, code) }
  claim never_cross(result)

  var pairs = List<Pair>(), waiting = List<Int>()
  var closers_left = code.count(token => token.kind == :close(:curly))
  var openers_left = code.count(token => token.kind == :open(:curly))
  for at, token in code {
    invariant every pair in pairs { joins_brackets(pair, code) and pair.close < at }
    invariant every open in waiting { 0 <= open < at }
    invariant every j in 0..waiting.size {
      every i in 0..j { waiting[i] < waiting[j] }
    }

    invariant every open in waiting {
      every pair in pairs { open < pair.open or pair.close < open }
    }

    if token.kind is :open(_) { waiting.push(at) }
    :close(shape) = token.kind else continue
    found = if shape == :curly {
      find_brace(code, waiting, token.indent, openers_left - closers_left)
    } else {
      find_bracket(code, waiting, shape)
    }

    if shape == :curly { closers_left -= 1 }
    depth = found else continue
    openers_left -= waiting[depth..].count(open => code[open].kind == :open(:curly))
    pairs.push(Pair { open: waiting[depth], close: at, shape })
    waiting.truncate(depth)
  }

  pairs
}

spec fn joins_brackets(pair: Pair, code: [Token]) -> Bool {
  0 <= pair.open < pair.close < code.size
    and code[pair.open].kind == :open(pair.shape)
    and code[pair.close].kind == :close(pair.shape)
}

// Of any two pairs, one is before the other or inside it.
spec fn never_cross(pairs: [Pair]) -> Bool {
  every j in 0..pairs.size {
    every i in 0..j { is_before_or_inside(pairs[i], pairs[j]) }
  }
}

spec fn is_before_or_inside(a: Pair, b: Pair) -> Bool {
  a.close < b.open or (b.open < a.open and a.close < b.close)
}

// A ) or a ] never reaches out of its braces, so a missing one spoils only its own block.
fn find_bracket(code: [Token], waiting: [Int], shape: Shape) -> Int? {
  depth = try waiting.find_last_where(
    open => code[open].kind == :open(shape) or code[open].kind == :open(:curly)
  )
  if code[waiting[depth]].kind == :open(shape) { depth } else { none }
}

// A } closes the nearest {. But if the braces don't add up, the indents say which one is spare.
fn find_brace(code: [Token], waiting: [Int], indent: Int, spare_openers: Int) -> Int? {
  nearest = try waiting.find_last_where(open => code[open].kind == :open(:curly))
  if spare_openers < 0 and indent > code[waiting[nearest]].indent { return none }
  if spare_openers <= 0 { return nearest }
  waiting.find_last_where(open => code[open].kind == :open(:curly) and code[open].indent <= indent)
    else nearest
}

// The positions of the brackets that have no partner.
pub fn strays(code: [Token], pairs: [Pair]) -> List<Int> {
  paired = Set.of(pairs.flat_map(pair => [pair.open, pair.close]))
  var found = List<Int>()
  for at, token in code {
    if token.kind is :open(_) | :close(_) and not paired.has(at) { found.push(at) }
  }

  found
}

// For each token, the position of the last token of the group that it opens, or else its own.
pub fn group_ends(code: [Token], pairs: [Pair]) -> List<Int> {
  var ends = List.filled_by(code.size, at => Int(at))
  for pair in pairs { ends[pair.open] = pair.close }

  // A { that's never closed takes the lines that are indented under it.
  closers = Set.of(pairs.map(pair => pair.close))
  for open in reverse strays(code, pairs) {
    brace = code[open]
    if brace.kind != :open(:curly) { continue }
    while code.get(ends[open] + 1) is some(next) and not closers.has(ends[open] + 1) {
      if next.line > brace.line and next.indent <= brace.indent { break }
      ends[open] = ends[ends[open] + 1]
    }
  }

  ends
}
