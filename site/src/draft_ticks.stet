// Adjusting the excerpt by hand: the ticks on lines and on functions, and "Make room".
part of draft

pub fn Draft.remove_line(edit self, line: Int) {
  // By the claims of `compose`, this keeps it out of the message unless it's selected.
  claim @removed.has(line) and not @added.has(line)

  @added.retain(other => other != line)
  if not @removed.has(line) { @removed.push(line) }
}

// A supporting line that's only being put back isn't pinned, so it can still be cut later.
pub fn Draft.add_line(edit self, program: Program, line: Int) {
  // A line that's ticked is shown.
  claim if ladder(program, @anchor) returns widths and widths.get(@rung) is some(rung) {
    if support.gather(program, rung.span) returns found {
      if @fates(program, program.lines_of(rung.span), found) returns after {
        after.get(line - 1)?.is_shown == true
      }
    }
  }

  span = ladder(program, @anchor).get(@rung)?.span else return
  @removed.retain(other => other != line)
  fates = @fates(program, program.lines_of(span), support.gather(program, span))
  if not fates[line - 1].is_shown { @added.push(line) }
}

// The lines outside the function go too, unless something else needs them.
pub fn Draft.remove_function(edit self, body: Body) {
  // By the claims of `compose`, this keeps its own lines out of the message.
  claim @removed_functions.has(body.first)
  claim every line in body.lines {
    if body.extent.has(line) { @removed.has(line) and not @added.has(line) }
  }

  for line in body.lines {
    if body.extent.has(line) { @remove_line(line) }
  }

  @added_functions.retain(other => other != body.first)
  if not @removed_functions.has(body.first) { @removed_functions.push(body.first) }
}

// Like a line, a function that's only being put back isn't pinned.
pub fn Draft.add_function(
  edit self,
  program: Program,
  selected: Lines,
  found: Support,
  body: Body,
) {
  // A function that's ticked is shown whole.
  claim if found.bodies.has(body) {
    fitting.is_whole(body.lines, @fates(program, selected, found), Set())
  }

  @removed.retain(line => not body.lines.has(line))
  @removed_functions.retain(other => other != body.first)
  if body.is_shown(@fates(program, selected, found)) { return }
  @added_functions.push(body.first)
  prove if found.bodies.has(body) {
    every line in body.lines { @is_added(found, line) }
  }
}

pub fn Draft.is_adjusted(self) -> Bool {
  not (@added.is_empty()
    and @removed.is_empty()
    and @added_functions.is_empty()
    and @removed_functions.is_empty())
}

pub fn Draft.forget_adjustments(edit self) {
  @added.clear()
  @removed.clear()
  @added_functions.clear()
  @removed_functions.clear()
}

pub fn Draft.has_cut(self, body: Body, fates: [Fate]) -> Bool {
  not @removed_functions.has(body.first) and body.lines.any(line => fates[line - 1] == :cut)
}

// Sets the limit to the least at which nothing is cut, or else to the most that it can be.
pub fn Draft.make_room(edit self, program: Program, selected: Lines, found: Support) {
  claim identical(self, Draft { ..old self, limit: @limit }) and min_limit <= @limit <= max_limit
  claim @limit == max_limit or not @fates(program, selected, found).has(:cut)
  claim every lower in min_limit..@limit {
    Draft { ..old self, limit: lower }.fates(program, selected, found).has(:cut)
  }

  @limit = min_limit
  while @limit < max_limit and @fates(program, selected, found).has(:cut) { @limit += 1 }
}
