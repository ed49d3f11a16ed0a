// The selections that a tap can widen through, such as from word to brackets to block.
import ./chains
import ./outline { Outline }
import ./tokens { Token }

// A run of the source's bytes. `end` is just past it.
pub data Span { start: Int, end: Int }

pub fn Span.holds(self, other: Span) -> Bool { @start <= other.start and other.end <= @end }

pub fn span_of(token: Token) -> Span { Span { start: token.start, end: token.end } }

pub type Level =
  | word
  | string
  | comment
  | markup
  | lines
  | brackets
  | expression
  | statement
  | block
  | branches
  | everything

pub data Rung { span: Span, level: Level }

// The selections that hold `tapped`, from the narrowest to the widest.
pub fn ladder(outline: Outline, tapped: Span) -> List<Rung> {
  // Widening never lets go of anything, and always takes in something more.
  claim every rung in result {
    rung.span.start <= tapped.start and tapped.end <= rung.span.end
  }

  claim only_widens(result)

  // A tap on any token selects something.
  claim if is_on_token(outline, tapped) { not result.is_empty() }

  // A tap on a word, a number, a string or a comment begins with just that.
  claim if is_selectable(outline, tapped) { result.first()?.span == tapped }

  var rungs = List<Rung>()
  narrowest_first = candidates(outline, tapped).sorted_by(it => it.span.end - it.span.start)
  for at, rung in narrowest_first {
    invariant every i in 0..at {
      if narrowest_first[i].span.holds(tapped) { not rungs.is_empty() }
    }

    invariant if rungs.size > 0 {
      every other in narrowest_first {
        if other.span.holds(tapped) { size_of(rungs[0].span) <= size_of(other.span) }
      }
    }

    if not rung.span.holds(tapped) { continue }
    if rungs.last() is some(last) and (rung.span == last.span or not rung.span.holds(last.span)) {
      continue
    }

    rungs.push(rung)
  }

  rungs
}

pub spec fn only_widens(rungs: [Rung]) -> Bool {
  every j in 0..rungs.size {
    every i in 0..j { is_wider(rungs[j].span, rungs[i].span) }
  }
}

spec fn is_wider(outer: Span, inner: Span) -> Bool {
  outer.start <= inner.start and inner.end <= outer.end and outer != inner
}

spec fn size_of(span: Span) -> Int { span.end - span.start }

pub spec fn is_on_token(outline: Outline, tapped: Span) -> Bool {
  is_one_of(outline.comments, tapped)
    or (tokens.are_in_order(outline.code) and is_one_of(outline.code, tapped))
}

pub spec fn is_selectable(outline: Outline, tapped: Span) -> Bool {
  is_one_of(outline.comments, tapped)
    or (tokens.are_in_order(outline.code) and any token in outline.code {
      span_of(token) == tapped and token.kind is :word | :number | :string | :markup | :html
    })
}

spec fn is_one_of(all: [Token], span: Span) -> Bool {
  any token in all { span_of(token) == span }
}

// Where two have the same span, the earlier one names it.
fn candidates(outline: Outline, tapped: Span) -> List<Rung> {
  claim if is_on_token(outline, tapped) {
    any rung in result { rung.span.holds(tapped) }
  }

  claim if is_selectable(outline, tapped) {
    any rung in result { rung.span == tapped }
  }

  code = outline.code
  var found = outline.comments.map(comment => Rung { span: span_of(comment), level: :comment })
  touched = code.find_where(token => span_of(token).holds(tapped))
  if touched is some(at) and level_of(code[at].kind) is some(level) {
    found.push(between(code, at, at, level))
  }

  for statement in outline.statements {
    level: Level = if statement.role == :simple { :statement } else { :block }
    found.push(between(code, statement.first, statement.last, level))
    if not is_later_branch(code[statement.first]) {
      found.push(between(code, statement.first, statement.chain_last, :branches))
    }
  }

  for pair in outline.pairs {
    // A block's braces are selected along with its header.
    owner = outline.statement_at(pair.open)
    rung = between(code, pair.open, pair.close, :brackets)
    if owner.header_last == pair.open or not rung.span.holds(tapped) { continue }
    found.push(rung)
    if pair.shape != :curly { found.push(expression_at(outline, pair.open)) }
  }

  if touched is some(at) and chains.is_operand(code[at]) { found.push(expression_at(outline, at)) }
  if not code.is_empty() { found.push(between(code, 0, code.size - 1, :everything)) }
  found
}

// A bracket or an operator isn't worth selecting alone.
table level_of(kind: tokens.Kind) -> Level? {
  :word or :number => :word
  :string          => :string
  :markup or :html => :markup
  else             => none
}

fn between(code: [Token], first: Int, last: Int, level: Level) -> Rung {
  Rung { span: Span { start: code[first].start, end: code[last].end }, level }
}

fn is_later_branch(token: Token) -> Bool { token.text is "else" | "elseif" | "catch" | "finally" }

// The whole of a chain such as `class.students[i].name()`, from one of its words or openers.
fn expression_at(outline: Outline, at: Int) -> Rung {
  between(outline.code, chains.start(outline, at, :widening), chains.end(outline, at), :expression)
}
