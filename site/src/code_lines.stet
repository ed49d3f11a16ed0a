// The program, drawn so that any piece of it or any line number can be tapped.
import widgets/shortcuts { Command }
import ./draft { Direction }
import ./listing { Line }
import ./selection { Span }
import ./state

type Order = move(Direction) | extend(is_upward: Bool) | widen | narrow | deselect

const commands: List<Command<Order>> = [
  Command { id: :move(:left), label: "Previous word", keys: "left" },
  Command { id: :move(:right), label: "Next word", keys: "right" },
  Command { id: :move(:up), label: "Previous line", keys: "up" },
  Command { id: :move(:down), label: "Next line", keys: "down" },
  Command { id: :extend(true), label: "Select lines upward", keys: "shift+up" },
  Command { id: :extend(false), label: "Select lines downward", keys: "shift+down" },
  Command { id: :widen, label: "Widen", keys: "enter" },
  Command { id: :narrow, label: "Narrow", keys: "backspace" },
  Command { id: :deselect, label: "Deselect", keys: "escape" },
]

fn obey(order: Order) {
  match order {
    :widen => state.go_to_rung(state.current.rung + 1)
    :narrow => state.go_to_rung(state.current.rung - 1)
    :deselect => state.deselect()
    :move(direction) => {
      state.move(direction)
      if state.selected_lines is some(lines) { Window.scroll_into_view("line-{lines.first}") }
    }
    :extend(is_upward) => {
      state.extend(is_upward)
      lines = state.selected_lines else return
      Window.scroll_into_view("line-{if is_upward { lines.first } else { lines.last }}")
    }
  }
}

pub view CodeLines() {
  var listener = shortcuts.Listener()
  live lines = listing.lay_out(state.program)

  <div
    class="code"
    role="group"
    aria-label="Code to select from"
    aria-describedby="key-help"
    tabindex="0"
    on.keydown={
      if @listener.press(event, commands) is some(order) {
        event.prevent_default()
        obey(order)
      }
    }
  >
    for line in @lines {
      <CodeLine
        line={line}
        span={if state.selected_lines?.has(line.number) == true { state.span } else { none }}
        is_shown={state.fates.get(line.number - 1)?.is_shown == true}
      />
    }
  </div>
}

// Only a selected line is given the span, so that a tap redraws few lines.
view CodeLine(line: Line, span: Span?, is_shown: Bool) {
  <div
    class="line"
    id="line-{line.number}"
    class.selected={span is not none}
    class.supporting={is_shown and span is none}
  >
    <button
      class="plain line-number"
      aria-label="Line {line.number}"
      aria-pressed={span is not none}
      tabindex="-1"
      disabled={line.pieces.is_empty()}
      on.click={state.tap_line_number(line.number)}
    >
      "{line.number}"
    </button>
    <code style.padding-left="min({line.indent}ch * 0.75 + 2ch, 40%)">
      for piece in line.pieces {
        is_picked = span is some(picked) and picked.start <= piece.start < picked.end

        // A button can't wrap with the text. The keyboard reaches these through the whole listing.
        <span
          role="presentation"
          class="piece ink-{piece.ink.name}"
          class.picked={is_picked}
          class.first={span?.start == piece.start}
          on.click={state.tap_token(piece.start)}
        >
          {piece.space}
          <span class="token" class.slip={state.slip?.start == piece.start}>{piece.text}</span>
        </span>
      }
    </code>
  </div>
}
