// A question as it's being written, and what each tap does to it. Each method that takes a Program
// expects the one that was read from the draft's own code.
import json { Json }
import ./bodies { Body }
import ./bracket_lines
import ./fitting { Fate, Wishes }
import ./language { Language }
import ./message { Message, Wording }
import ./pasting
import ./program { Lines, Program }
import ./selection { Rung, Span }
import ./support { Support }

part draft_lemmas

pub const min_limit = 1
pub const max_limit = 40

// What was tapped to begin the selection.
pub type Anchor = token(start: Int) | lines(Lines)
Anchor is Json

pub data Draft {
  code: Text = "",
  // It's none while the language is left to be guessed.
  language: Language? = none,
  anchor: Anchor? = none,
  // How many times the selection has been widened.
  rung: Int = 0,
  wording: Wording = Wording {},
  // The most lines of code that the excerpt should have, not counting bracket lines.
  limit: Int = 12,
  // The numbers of the lines that were put in or taken out by hand.
  added: List<Int> = [],
  removed: List<Int> = [],
  // The same for whole functions, by the positions of their first tokens.
  added_functions: List<Int> = [],
  removed_functions: List<Int> = [],
}

Draft is Json

// A selection is a place in the old code, so it goes when the code changes.
pub fn Draft.set_code(edit self, code: Str) {
  claim @code == code and @wording == old @wording
  claim if code == old @code { identical(self, old self) } else { @has_no_selection() }

  if code == @code { return }
  @code = code
  if code.is_blank() { @language = none }
  @select(none)
}

// `lent` has the words that came with the old code, if that was an example.
pub fn Draft.replace_code(edit self, code: Str, lent: Wording) {
  require code != @code

  claim @code == code and @has_no_selection()
  claim if not code.is_blank() { @language == old @language }

  // None of an example's words go out with other code, and none of the writer's own are lost.
  claim keeps_only_own(old @wording, lent, @wording)

  if @wording.question == lent.question { @wording.question = "" }
  if @wording.expected == lent.expected { @wording.expected = "" }
  if @wording.happened == lent.happened { @wording.happened = "" }
  @set_code(code)
}

// Like `replace_code`, for a change that was pasted and not typed.
pub fn Draft.paste_code(edit self, code: Str, lent: Wording) {
  require code != @code

  claim @code == code and @has_no_selection()
  claim keeps_only_own(old @wording, lent, @wording)

  // A language is chosen for one program, so it goes when none of that program's lines is left.
  claim if pasting.is_all_replaced(old @code, code) { @language is none }
  claim @language is none or @language == old @language

  if pasting.replaces_most(@code, code) { @language = none }
  @replace_code(code, lent)
}

spec fn keeps_only_own(before: Wording, lent: Wording, after: Wording) -> Bool {
  keeps_if_own(before.question, lent.question, after.question)
    and keeps_if_own(before.expected, lent.expected, after.expected)
    and keeps_if_own(before.happened, lent.happened, after.happened)
}

spec fn keeps_if_own(before: Str, lent: Str, after: Str) -> Bool {
  if before == lent { after == "" } else { after == before }
}

// Puts in an example's code and words.
pub fn Draft.load(edit self, code: Str, wording: Wording) {
  claim @code == code and @language is none and @has_no_selection()

  // Its words never replace the writer's own, or mix with them.
  claim @wording == if old @wording == Wording {} { wording } else { old @wording }

  self = Draft {
    code,
    wording: if @wording == Wording {} { wording } else { @wording },
    added_functions: [],
    removed_functions: [],
  }
}

pub fn Draft.set_language(edit self, language: Language) {
  claim @language == language and @has_no_selection()
  claim @code == old @code and @wording == old @wording

  @language = language
  @select(none)
}

// The code is read as it was before, so the selection can stay.
pub fn Draft.confirm_language(edit self, program: Program) {
  claim identical(self, Draft { ..old self, language: program.language })

  @language = program.language
}

// What a warning about a bracket, a string or a comment ends with.
pub fn Draft.advice(self, program: Program) -> Text {
  // Code is blamed only in a language that its writer has chosen or confirmed.
  claim (result == "That may be your bug.") == (@language is not none)
  claim if @language is none {
    result.starts_with(program.language.label) and not result.contains("bug")
  }

  if @language is not none { return "That may be your bug." }
  "{program.language.label} is only a guess, so check the language above."
}

spec fn Draft.has_no_selection(self) -> Bool {
  @anchor is none
    and @rung == 0
    and @added.is_empty()
    and @removed.is_empty()
    and @added_functions.is_empty()
    and @removed_functions.is_empty()
}

pub fn Draft.is_adjusted(self) -> Bool {
  not (@added.is_empty()
    and @removed.is_empty()
    and @added_functions.is_empty()
    and @removed_functions.is_empty())
}

pub fn Draft.select(edit self, anchor: Anchor?) {
  (@anchor, @rung) = (anchor, 0)
  @forget_adjustments()
}

pub fn Draft.forget_adjustments(edit self) {
  @added.clear()
  @removed.clear()
  @added_functions.clear()
  @removed_functions.clear()
}

// It's empty if nothing is selected.
pub fn ladder(program: Program, anchor: Anchor?) -> List<Rung> {
  // Whichever token is tapped, there's a selection, and every width of it holds that token.
  claim every token in program.tokens {
    if anchor == Anchor.token(token.start) {
      not result.is_empty() and every rung in result { rung.span.holds(selection.span_of(token)) }
    }
  }

  // A word, a number, a string or a comment is first selected by itself.
  claim every token in program.tokens {
    if anchor == Anchor.token(token.start) and token.kind is :word | :number | :string | :comment {
      result.first()?.span == Span { start: token.start, end: token.end }
    }
  }

  // Tapped lines are selected just as they are, and every wider selection holds them.
  claim if anchor is some(:lines(lines)) and 1 <= lines.first and lines.last <= program.lines.size {
    result.first()?.span == program.span_of(lines)
      and every rung in result { rung.span.holds(result[0].span) }
  }

  claim selection.only_widens(result)

  match anchor {
    some(:token(start)) => {
      token = program.tokens.first_where(it => it.start == start) else return []
      selection.ladder(program.outline, selection.span_of(token))
    }
    some(:lines(lines)) if 1 <= lines.first and lines.last <= program.lines.size => {
      span = program.span_of(lines)
      var rungs = selection.ladder(program.outline, span).filter(rung => rung.span != span)
      rungs.insert(0, Rung { span, level: :lines })
      rungs
    }
    else => []
  }
}

// A tap inside the selection widens it. Any other tap begins a new one, and so does a tap on a
// selection that can't get any wider.
pub fn Draft.tap_token(edit self, program: Program, start: Int) {
  // After a tap on a token, the place that was tapped is selected.
  claim if any token in program.tokens { token.start == start } {
    if ladder(program, @anchor) returns widths {
      widths.get(@rung) is some(rung) and rung.span.start <= start < rung.span.end
    }
  }

  // Each tap on the selection takes it to its next width, for as long as it has one.
  claim if ladder(program, old @anchor) returns widths {
    if 0 <= old @rung < widths.size - 1
        and widths[old @rung].span.start <= start < widths[old @rung].span.end {
      @anchor == old @anchor and @rung == old @rung + 1
    }
  }

  rungs = ladder(program, @anchor)
  is_inside = rungs.get(@rung) is some(rung) and rung.span.start <= start < rung.span.end
  if is_inside and @rung + 1 < rungs.size { @rung += 1 } else { @select(:token(start)) }
}

pub type Direction = left | right | up | down

// Selects the next word in a direction, for the arrow keys.
pub fn Draft.move(edit self, program: Program, direction: Direction) {
  from = match @anchor {
    some(:token(start)) => start
    else => ladder(program, @anchor).first()?.span.start else -1
  }

  line = program.line_at(from)
  stops = program.tokens.filter(token => token.kind is :word | :number or token.kind.is_prose())
  next = match direction {
    :left => stops.last_where(token => token.start < from)
    :right => stops.first_where(token => token.start > from)
    :down => stops.first_where(token => token.line > line)
    :up => {
      above = stops.last_where(token => token.line < line)?.line
      stops.first_where(token => above == token.line)
    }
  }

  if next is some(token) { @select(:token(token.start)) }
}

// Selects the whole of the selection's lines, or if that's been done, one more above or below.
pub fn Draft.extend(edit self, program: Program, is_upward: Bool) {
  rung = ladder(program, @anchor).get(@rung) else return
  Lines { first, last } = program.lines_of(rung.span)
  if rung.level != :lines { return @select(:lines(Lines { first, last })) }
  if is_upward {
    above = program.lines[..first - 1].find_last_where(line => not line.is_blank()) else return
    @select(:lines(Lines { first: above + 1, last }))
  } else {
    below = program.lines[last..].find_where(line => not line.is_blank()) else return
    @select(:lines(Lines { first, last: last + below + 1 }))
  }
}

// The line whose number was tapped, if it's still waiting for the other end of its run.
pub fn Draft.lone_line(self) -> Int? {
  :lines(lines) = try @anchor else return none
  if lines.first == lines.last and @rung == 0 { lines.first } else { none }
}

pub fn Draft.tap_line_number(edit self, line: Int) {
  if @lone_line() == line { return @select(none) }
  other = @lone_line() else line
  @select(:lines(Lines { first: min(line, other), last: max(line, other) }))
}

pub fn Draft.fates(self, program: Program, selected: Lines, found: Support) -> List<Fate> {
  @fit(program.lines.size, program.bracket_lines, selected, found)
}

// The lines in `free` don't count toward the limit.
fn Draft.fit(
  self,
  line_count: Size,
  free: Set<Int>,
  selected: Lines,
  found: Support,
) -> List<Fate> {
  claim result.size == line_count

  // An ordinary line that has room without the bodies has it with them.
  claim if @ordinary_fates(line_count, free, selected, found.ordinary) returns plain {
    every line in 1..=result.size {
      if plain[line - 1].is_shown {
        result[line - 1] == plain[line - 1]
      } else if @is_added(found, line) {
        result[line - 1] == :added
      } else if plain[line - 1] == :unused and any body in found.bodies { @wants(body, line) } {
        result[line - 1] is :supporting | :cut
      } else {
        result[line - 1] == plain[line - 1]
      }
    }
  }

  claim if result.has(:cut)
      and @ordinary_fates(line_count, free, selected, found.ordinary) returns plain {
    if plain.has(:cut) { fitting.room(result, free) >= @limit }
  }

  claim if @added_functions.is_empty() and result.has(:supporting) {
    fitting.room(result, free) <= @limit
  }

  claim every line in 1..=result.size {
    if result[line - 1] == :supporting and not found.ordinary.has(line) {
      fitting.room(result, free) <= @limit and @is_in_whole_body(found.bodies, line, result)
    }
  }

  claim @keeps_nearer_lines(found.ordinary, selected, result)

  // A body is shown if any excerpt within the limit has it, the nearer ones, and all the lines that
  // come before bodies.
  claim if @ordinary_fates(line_count, free, selected, found.ordinary) returns plain {
    every other: List<Fate> {
      every line in 1..=line_count {
        if not plain.has(:cut)
            and fitting.has_room_for(other, plain, @limit, free)
            and (every i in 0..line_count {
              if @is_added(found, i + 1) and not free.has(i + 1) { other[i].is_shown }
            })
            and @is_in_fitting_body(found.bodies, line, other, free) {
          result[line - 1].is_shown
        }
      }
    }
  }

  // A function that was ticked comes on top of the ordinary lines, so that it can't push one out.
  ordinary = @ordinary_fates(line_count, free, selected, found.ordinary)
  ticked = fitting.showing(ordinary, @ticked_lines(found.bodies), :added)
  @with_bodies(ticked, found.bodies, selected, free)
}

// This is `fitting.add_bodies`, for the lines that haven't been unticked.
fn Draft.with_bodies(
  self,
  fates: [Fate],
  all: [Body],
  selected: Lines,
  free: Set<Int>,
) -> List<Fate> {
  proved require not fates.has(:cut) or fitting.room(fates, free) >= @limit

  claim result.size == fates.size
  claim fitting.room(fates, free)
    <= fitting.room(result, free)
    <= max(@limit, fitting.room(fates, free))
  claim every line in 1..=fates.size {
    if fates[line - 1] == :unused and any body in all { @wants(body, line) } {
      result[line - 1] is :supporting | :cut
    } else {
      result[line - 1] == fates[line - 1]
    }
  }

  claim every line in 1..=fates.size {
    if result[line - 1].is_shown and not fates[line - 1].is_shown {
      fitting.room(result, free) <= @limit and @is_in_whole_body(all, line, result)
    }
  }

  claim every line in 1..=fates.size {
    if result[line - 1].is_shown and not fates[line - 1].is_shown {
      not fitting.is_too_distant(line, fates, selected)
    }
  }

  claim every other: List<Fate> {
    every line in 1..=fates.size {
      if not fates.has(:cut)
          and fitting.has_room_for(other, fates, @limit, free)
          and @is_in_fitting_body(all, line, other, free) {
        result[line - 1].is_shown
      }
    }
  }

  shares = all.map(body => @share(body))
  prove every k in 0..all.size {
    every line: Int { shares[k].has(line) == @wants(all[k], line) }
  }

  fitting.add_bodies(fates, shares, selected, @limit, free)
}

// Whether each ordinary line is shown if a more distant supporting line is, unless it was unticked.
spec fn Draft.keeps_nearer_lines(self, ordinary: [Int], selected: Lines, fates: [Fate]) -> Bool {
  opaque

  every far in 1..=fates.size {
    every near in 1..=fates.size {
      if fates[far - 1] == :supporting
          and ordinary.has(near)
          and not @removed.has(near)
          and fitting.is_nearer(near, far, selected) {
        fates[near - 1].is_shown
      }
    }
  }
}

// Whether a function wants this line, and it and every nearer one have all the lines that they
// want.
spec fn Draft.is_in_whole_body(self, all: [Body], line: Int, fates: [Fate]) -> Bool {
  any k in 0..all.size {
    @wants(all[k], line) and every j in 0..=k {
      every i in 0..fates.size {
        if @wants(all[j], i + 1) { fates[i].is_shown }
      }
    }
  }
}

// The same, apart from the free lines.
spec fn Draft.is_in_fitting_body(
  self,
  all: [Body],
  line: Int,
  fates: [Fate],
  free: Set<Int>,
) -> Bool {
  any k in 0..all.size {
    @wants(all[k], line) and every j in 0..=k {
      every i in 0..fates.size {
        if @wants(all[j], i + 1) and not free.has(i + 1) { fates[i].is_shown }
      }
    }
  }
}

fn Draft.ticked_lines(self, all: [Body]) -> List<Int> {
  claim every line: Int {
    result.has(line) == any body in all { @added_functions.has(body.first) and @wants(body, line) }
  }

  all.filter(body => @added_functions.has(body.first)).flat_map(body => @share(body))
}

// The lines of a function that haven't been unticked.
fn Draft.share(self, body: Body) -> List<Int> {
  claim every line: Int { result.has(line) == @wants(body, line) }

  if @removed_functions.has(body.first) { return [] }
  body.lines.filter(line => not @removed.has(line))
}

pub fn Draft.has_cut(self, body: Body, fates: [Fate]) -> Bool {
  not @removed_functions.has(body.first) and body.lines.any(line => fates[line - 1] == :cut)
}

// What the excerpt would be if no function had a body.
fn Draft.ordinary_fates(
  self,
  line_count: Size,
  free: Set<Int>,
  selected: Lines,
  supporting: [Int],
) -> List<Fate> {
  claim result.size == line_count
  claim every line in 1..=result.size {
    if selected.first <= line <= selected.last {
      result[line - 1] == :selected
    } else if @added.has(line) {
      result[line - 1] == :added
    } else if supporting.has(line) and not @removed.has(line) {
      result[line - 1] is :supporting | :cut
    } else {
      result[line - 1] == :unused
    }
  }

  claim every far in 1..=result.size {
    every near in 1..=result.size {
      if result[far - 1] == :supporting and fitting.is_nearer(near, far, selected) {
        result[near - 1] != :cut
      }
    }
  }

  claim if result.has(:supporting) { fitting.room(result, free) <= @limit }
  claim if result.has(:cut) { fitting.room(result, free) >= @limit }

  wanted = supporting.filter(line => not @removed.has(line))
  wishes = Wishes { selected, added: @added, supporting: wanted, limit: @limit }
  fitting.fit(line_count, wishes, free)
}

// Sets the limit to the least at which nothing is cut, or else to the most that it can be.
pub fn Draft.make_room(edit self, program: Program, selected: Lines, found: Support) {
  claim identical(self, Draft { ..old self, limit: @limit }) and min_limit <= @limit <= max_limit
  claim @limit == max_limit or not @fates(program, selected, found).has(:cut)
  claim every lower in min_limit..@limit {
    Draft { ..old self, limit: lower }.fates(program, selected, found).has(:cut)
  }

  @limit = min_limit
  while @limit < max_limit and @fates(program, selected, found).has(:cut) { @limit += 1 }
}

// The message about a selection. Its claims are the excerpt's rules, from end to end.
pub fn Draft.compose(self, program: Program, span: Span, found: Support) -> Message {
  require span.start <= program.source.size

  claim result.accounts_for(program.lines)
  claim result.keeps_strings_of(program)
  claim result.says("", @wording.question)
    and result.says("Expected: ", @wording.expected)
    and result.says("Happened: ", @wording.happened)

  // The selected lines are all there at any limit, and no other line is marked as selected.
  claim every line in 1..=program.lines.size {
    result.marks(line) == program.is_on_line(span, line)
  }

  // So are the lines that were added by hand. Any other line that's there is an optional one, or
  // is needed by a function.
  claim every line in 1..=program.lines.size {
    if not @is_optional(program, span, found, line)
        and not @is_for_body(program, span, found, line) {
      result.shows(line) == (program.is_on_line(span, line) or @is_added(found, line))
    }
  }

  // No line is kept while a nearer optional one is cut, unless the writer chose it.
  claim every far in 1..=program.lines.size {
    every near in 1..=program.lines.size {
      if (@is_optional(program, span, found, far) or @is_for_body(program, span, found, far))
          and @is_optional(program, span, found, near)
          and fitting.is_nearer(near, far, program.lines_of(span)) {
        result.shows(near) or not result.shows(far)
      }
    }
  }

  // One is cut only if there's no room, and kept only within the limit, unless a function was
  // ticked.
  claim every line in 1..=program.lines.size {
    if @is_optional(program, span, found, line) {
      if result.shows(line) {
        result.room(program.lines) <= @limit or not @added_functions.is_empty()
      } else {
        result.room(program.lines) >= @limit
      }
    }
  }

  // A line is there for a body only within the limit, and only with the whole of that function and
  // of every nearer one, apart from what was unticked.
  claim every line in 1..=program.lines.size {
    if @is_for_body(program, span, found, line) and result.shows(line) {
      result.room(program.lines) <= @limit and any k in 0..found.bodies.size {
        @wants(found.bodies[k], line) and every j in 0..=k {
          every other in 1..=program.lines.size {
            if @wants(found.bodies[j], other) { result.shows(other) }
          }
        }
      }
    }
  }

  message.compose(program, span, @fates(program, program.lines_of(span), found), @wording)
}

// Whatever line a message would have if no function came with its body, it still has when they do.
pub proof fn bodies_push_nothing_out(draft: Draft, program: Program, span: Span, found: Support) {
  require span.start <= program.source.size

  claim if draft.compose(program, span, Support { ordinary: found.ordinary }) returns without {
    if draft.compose(program, span, found) returns sent {
      every line in 1..=program.lines.size { sent.shows(line) or not without.shows(line) }
    }
  }
}

// Whatever line a message would have if bracket lines counted toward the limit, it still has.
pub proof fn not_counting_loses_nothing(
  draft: Draft,
  program: Program,
  span: Span,
  found: Support,
) {
  require span.start <= program.source.size

  claim if program.lines_of(span) returns selected {
    if draft.fit(program.lines.size, Set(), selected, found) returns counted {
      if draft.compose(program, span, found) returns sent {
        every line in 1..=program.lines.size { sent.shows(line) or not counted[line - 1].is_shown }
      }
    }
  }

  if program.lines_of(span) returns selected {
    keeps_lines(
      draft,
      draft,
      program.lines.size,
      Set(),
      program.bracket_lines,
      selected,
      found,
      found,
    )
  }
}

// Whichever bracket lines are gathered, ticked or unticked, a message has the same other lines.
pub proof fn bracket_lines_push_nothing_out(
  draft: Draft,
  other: Draft,
  program: Program,
  span: Span,
  found: Support,
  other_found: Support,
) {
  require span.start <= program.source.size
  require asks_for_same(draft, found, other, other_found, program.bracket_lines)

  claim if draft.compose(program, span, found) returns sent {
    if other.compose(program, span, other_found) returns other_sent {
      every line in 1..=program.lines.size {
        if sent.shows(line) and not bracket_lines.is_bracket_line(program.lines[line - 1]) {
          other_sent.shows(line)
        }
      }
    }
  }

  if program.lines_of(span) returns selected {
    keeps_lines(
      draft, other, program.lines.size, program.bracket_lines, program.bracket_lines, selected,
      found, other_found,
    )
  }
}

// Whether the limits, the ticks and the gathered lines are the same, apart from the free lines.
spec fn asks_for_same(
  draft: Draft,
  found: Support,
  other: Draft,
  other_found: Support,
  free: Set<Int>,
) -> Bool {
  draft.limit == other.limit
    and draft.added_functions == other.added_functions
    and draft.removed_functions == other.removed_functions
    and found.bodies.size == other_found.bodies.size
    and (every k in 0..found.bodies.size { found.bodies[k].first == other_found.bodies[k].first })
    and every line: Int {
      if not free.has(line) {
        draft.added.has(line) == other.added.has(line)
          and draft.removed.has(line) == other.removed.has(line)
          and found.ordinary.has(line) == other_found.ordinary.has(line)
          and every k in 0..found.bodies.size {
            found.bodies[k].lines.has(line) == other_found.bodies[k].lines.has(line)
          }
      }
    }
}

// Whether a function needs this line, and neither has been unticked.
spec fn Draft.wants(self, body: Body, line: Int) -> Bool {
  body.lines.has(line) and not @removed.has(line) and not @removed_functions.has(body.first)
}

// By its own tick, or by its function's.
spec fn Draft.is_added(self, found: Support, line: Int) -> Bool {
  @added.has(line)
    or any body in found.bodies { @added_functions.has(body.first) and @wants(body, line) }
}

// An ordinary supporting line outside the selection, which the writer has neither added nor
// removed.
spec fn Draft.is_optional(self, program: Program, span: Span, found: Support, line: Int) -> Bool {
  found.ordinary.has(line)
    and not program.is_on_line(span, line)
    and not @is_added(found, line)
    and not @removed.has(line)
}

// The same, for a line that only a function's body needs.
spec fn Draft.is_for_body(self, program: Program, span: Span, found: Support, line: Int) -> Bool {
  (any body in found.bodies { @wants(body, line) })
    and not found.ordinary.has(line)
    and not program.is_on_line(span, line)
    and not @is_added(found, line)
}

pub fn Draft.remove_line(edit self, line: Int) {
  // By the claims of `compose`, this keeps it out of the message unless it's selected.
  claim @removed.has(line) and not @added.has(line)

  @added.retain(other => other != line)
  if not @removed.has(line) { @removed.push(line) }
}

// A supporting line that's only being put back isn't pinned, so it can still be cut later.
pub fn Draft.add_line(edit self, program: Program, line: Int) {
  // A line that's ticked is shown.
  claim if ladder(program, @anchor) returns widths and widths.get(@rung) is some(rung) {
    if support.gather(program, rung.span) returns found {
      if @fates(program, program.lines_of(rung.span), found) returns after {
        after.get(line - 1)?.is_shown == true
      }
    }
  }

  span = ladder(program, @anchor).get(@rung)?.span else return
  @removed.retain(other => other != line)
  fates = @fates(program, program.lines_of(span), support.gather(program, span))
  if not fates[line - 1].is_shown { @added.push(line) }
}

// The lines outside the function go too, unless something else needs them.
pub fn Draft.remove_function(edit self, body: Body) {
  // By the claims of `compose`, this keeps its own lines out of the message.
  claim @removed_functions.has(body.first)
  claim every line in body.lines {
    if body.extent.has(line) { @removed.has(line) and not @added.has(line) }
  }

  for line in body.lines {
    if body.extent.has(line) { @remove_line(line) }
  }

  @added_functions.retain(other => other != body.first)
  if not @removed_functions.has(body.first) { @removed_functions.push(body.first) }
}

// Like a line, a function that's only being put back isn't pinned.
pub fn Draft.add_function(
  edit self,
  program: Program,
  selected: Lines,
  found: Support,
  body: Body,
) {
  // A function that's ticked is shown whole.
  claim if found.bodies.has(body) {
    fitting.is_whole(body.lines, @fates(program, selected, found))
  }

  @removed.retain(line => not body.lines.has(line))
  @removed_functions.retain(other => other != body.first)
  if body.is_shown(@fates(program, selected, found)) { return }
  @added_functions.push(body.first)
  prove if found.bodies.has(body) {
    every line in body.lines { @is_added(found, line) }
  }
}
