// The controls that change which lines are in the excerpt.
import ./bodies { Body }
import ./draft
import ./excerpt { Look }
import ./fitting { Fate }
import ./program { Lines }
import ./shown { Reason }
import ./state

pub view LengthLimit() {
  live limit = state.current.limit

  <div class="limit">
    <label for="limit">"At most {@limit.with_noun("line", "lines")}"</label>
    <input
      id="limit"
      type="range"
      min={draft.min_limit}
      max={draft.max_limit}
      value={@limit}
      aria-describedby="limit-hint"
      on.input={state.set_limit(value)}
    />
    <p id="limit-hint">"Lines of only brackets aren't counted."</p>
    <div class="limit-note">
      <WhatWasCut/>
      if state.fates.has(:cut) and @limit < draft.max_limit {
        <button
          on.click={
            state.make_room()
            Window.focus("limit")
          }
        >
          "Make room"
        </button>
      }
    </div>
  </div>
}

view WhatWasCut() {
  live count = state.fates.count(fate => fate == :cut)
  live names = Set.of(
    state.gathered.bodies
      .filter(body => state.current.has_cut(body, state.fates))
      .map(body => body.name)
  ).keys()

  <div role="status">
    <small>
      if fitting.room_taken(state.fates, state.program.bracket_lines) > state.current.limit {
        "It's longer, since lines you chose always stay."
      } else if @count > 0 {
        "{@count.with_noun("distant line was", "distant lines were")} cut to fit."
      } else {
        "Nothing had to be cut."
      }
    </small>
    if not @names.is_empty() {
      <small class="cut-functions">
        "{if @names.size == 1 { "Function" } else { "Functions" }} cut: {@names.join(", ")}"
      </small>
    }
  </div>
}

pub view LineChooser() {
  // The runs of other lines that have been unfolded.
  var opened: List<Lines> = []

  // A line that's been unticked stays listed, so that it can be ticked again.
  live looks = List.filled_by(state.fates.size, index => {
    line = index + 1
    is_listed = state.fates[index] != :unused
      or state.current.removed.has(line)
      or @opened.any(run => run.has(line))
    if is_listed { Look.plain } else { Look.hidden }
  })

  <section>
    <header>
      <h2>"Choose the lines yourself"</h2>
      <button
        class="ghost small"
        disabled={not state.current.is_adjusted()}
        on.click={
          state.forget_adjustments()
          @opened.clear()
        }
      >
        "Reset"
      </button>
    </header>
    if not state.gathered.bodies.is_empty() {
      <div class="choices functions" role="group" aria-label="Your functions">
        for body in state.gathered.bodies { <FunctionChoice body={body}/> }
      </div>
    }

    <div class="choices" tabindex="-1">
      for row in excerpt.rows(state.program.lines, @looks) key row.first() {
        match row {
          :line(number, text, _) => <Choice number={number} text={text}/>
          :gap(first, last) => {
            run = Lines { first, last }
            if not state.program.lines[first - 1..last].all(line => line.is_blank()) {
              <button class="plain unfold" on.click={@opened.push(run)}>
                "Show {run.label()}"
              </button>
            }
          }
        }
      }
    </div>
  </section>
}

view FunctionChoice(body: Body) {
  is_shown = body.is_shown(state.fates)

  <label class="function-choice" class.fate-supporting={is_shown}>
    <input
      type="checkbox"
      checked={is_shown}
      disabled={not body.lines.any(line => body.extent.has(line))}
      on.change={state.set_function_shown(body, checked)}
    />
    <span class="choice-text">
      <code>{body.name}</code>
      <small>
        " {body.extent.label()}"
        if state.current.has_cut(body, state.fates) { ", cut to fit" }
      </small>
    </span>
  </label>
}

view Choice(number: Int, text: Str) {
  fate = state.fates.get(number - 1) else return

  <label class="choice fate-{fate.name}">
    <input
      type="checkbox"
      id="keep-{number}"
      checked={fate.is_shown}
      disabled={fate == :selected}
      on.change={state.set_line_shown(number, checked)}
    />
    <span class="choice-number">"{number}"</span>
    <span class="choice-text">
      <code>{text.trim()}</code>
      <small>{explain(fate, state.gathered.reasons.get(number))}</small>
    </span>
  </label>
}

fn explain(fate: Fate, reason: read Reason?) -> Text {
  why: Text = match reason {
    // To a reader, the first line of a chain heads the rest.
    some(:header | :begins_chain) => "header"
    some(:falls_through) => "falls through"
    some(:declares(name)) => "declares {name}"
    some(:sets(name)) => "sets {name}"
    some(:in_body(name)) => "in {name}"
    none => ""
  }

  match fate {
    :selected => "selected"
    :added => "added by you"
    :cut => "{why}, cut to fit"
    :supporting | :unused => why
  }
}
