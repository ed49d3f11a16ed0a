// What taps and keys do to the selection.
part of draft

pub fn Draft.select(edit self, anchor: Anchor?) {
  (@anchor, @rung) = (anchor, 0)
  @forget_adjustments()
}

// It's empty if nothing is selected.
pub fn ladder(program: Program, anchor: Anchor?) -> List<Rung> {
  // Whichever token is tapped, there's a selection, and every width of it holds that token.
  claim every token in program.tokens {
    if anchor == Anchor.token(token.start) {
      not result.is_empty() and every rung in result { rung.span.holds(selection.span_of(token)) }
    }
  }

  // A word, a number, a string or a comment is first selected by itself.
  claim every token in program.tokens {
    if anchor == Anchor.token(token.start) and token.kind is :word | :number | :string | :comment {
      result.first()?.span == Span { start: token.start, end: token.end }
    }
  }

  // Tapped lines are selected just as they are, and every wider selection holds them.
  claim if anchor is some(:lines(lines)) and 1 <= lines.first and lines.last <= program.lines.size {
    result.first()?.span == program.span_of(lines)
      and every rung in result { rung.span.holds(result[0].span) }
  }

  claim selection.only_widens(result)

  match anchor {
    some(:token(start)) => {
      token = program.tokens.first_where(it => it.start == start) else return []
      selection.ladder(program.outline, selection.span_of(token))
    }
    some(:lines(lines)) if 1 <= lines.first and lines.last <= program.lines.size => {
      span = program.span_of(lines)
      var rungs = selection.ladder(program.outline, span).filter(rung => rung.span != span)
      rungs.insert(0, Rung { span, level: :lines })
      rungs
    }
    else => []
  }
}

// A tap inside the selection widens it. Any other tap begins a new one, and so does a tap on a
// selection that can't get any wider.
pub fn Draft.tap_token(edit self, program: Program, start: Int) {
  // After a tap on a token, the place that was tapped is selected.
  claim if any token in program.tokens { token.start == start } {
    if ladder(program, @anchor) returns widths {
      widths.get(@rung) is some(rung) and rung.span.start <= start < rung.span.end
    }
  }

  // Each tap on the selection takes it to its next width, for as long as it has one.
  claim if ladder(program, old @anchor) returns widths {
    if 0 <= old @rung < widths.size - 1
        and widths[old @rung].span.start <= start < widths[old @rung].span.end {
      @anchor == old @anchor and @rung == old @rung + 1
    }
  }

  rungs = ladder(program, @anchor)
  is_inside = rungs.get(@rung) is some(rung) and rung.span.start <= start < rung.span.end
  if is_inside and @rung + 1 < rungs.size { @rung += 1 } else { @select(:token(start)) }
}

pub type Direction = left | right | up | down

// Selects the next word in a direction, for the arrow keys.
pub fn Draft.move(edit self, program: Program, direction: Direction) {
  from = match @anchor {
    some(:token(start)) => start
    else => ladder(program, @anchor).first()?.span.start else -1
  }

  line = program.line_at(from)
  stops = program.tokens.filter(token => token.kind is :word | :number or token.kind.is_prose())
  next = match direction {
    :left => stops.last_where(token => token.start < from)
    :right => stops.first_where(token => token.start > from)
    :down => stops.first_where(token => token.line > line)
    :up => {
      above = stops.last_where(token => token.line < line)?.line
      stops.first_where(token => above == token.line)
    }
  }

  if next is some(token) { @select(:token(token.start)) }
}

// Selects the whole of the selection's lines, or if that's been done, one more above or below.
pub fn Draft.extend(edit self, program: Program, is_upward: Bool) {
  rung = ladder(program, @anchor).get(@rung) else return
  Lines { first, last } = program.lines_of(rung.span)
  if rung.level != :lines { return @select(:lines(Lines { first, last })) }
  if is_upward {
    above = program.lines[..first - 1].find_last_where(line => not line.is_blank()) else return
    @select(:lines(Lines { first: above + 1, last }))
  } else {
    below = program.lines[last..].find_where(line => not line.is_blank()) else return
    @select(:lines(Lines { first, last: last + below + 1 }))
  }
}

// The line whose number was tapped, if it's still waiting for the other end of its run.
pub fn Draft.lone_line(self) -> Int? {
  :lines(lines) = try @anchor else return none
  if lines.first == lines.last and @rung == 0 { lines.first } else { none }
}

pub fn Draft.tap_line_number(edit self, line: Int) {
  if @lone_line() == line { return @select(none) }
  other = @lone_line() else line
  @select(:lines(Lines { first: min(line, other), last: max(line, other) }))
}
