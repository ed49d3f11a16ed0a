// The second step, where taps choose the part to ask about.
import icons { Icon }
import ./code_lines { CodeLines }
import ./language_menu { LanguageMenu }
import ./state

pub view SelectStep(on.done) {
  <LanguageCheck/>
  if state.slip is some(slip) {
    <p class="alert warning">"{slip.message} {state.current.advice(state.program)}"</p>
  }

  <p id="key-help">
    "With a keyboard: arrows move, "
    <kbd>"Enter"</kbd>
    " widens, "
    <kbd>"Backspace"</kbd>
    " narrows, and "
    <kbd>"Shift"</kbd>
    " with ↑ or ↓ selects lines."
  </p>
  <CodeLines/>
  <div class="dock">
    if state.selected_lines is some(lines) {
      <Ladder/>
      <p role="status">
        <span class="key selected">"Selected {lines.label()}"</span>
        <span class="key supporting">
          {state.fates
            .count(fate => fate is :supporting | :added)
            .with_noun("supporting line", "supporting lines")}
        </span>
      </p>
    } else {
      // The dock keeps its height, or it would grow over the word that's about to be tapped again.
      <p class="ladder" aria-hidden="true">
        for name in ["word", "brackets", "block"] { <span>{name}</span> }
      </p>
      <p role="status">"Tap the word that puzzles you."</p>
    }

    <p class="hint">{hint()}</p>
    <div class="dock-buttons">
      <button disabled={state.span is none} on.click={state.deselect()}>"Deselect"</button>
      <button class="primary" disabled={state.span is none} on.click={on.done()}>
        "Ask about this"<Icon name={icons.arrow_right}/>
      </button>
    </div>
  </div>
}

view LanguageCheck() {
  <div class="language">
    <label for="language">"Language"</label>
    <LanguageMenu/>
    if state.current.language is none {
      <button
        aria-label="Confirm {state.code_language.label}"
        on.click={
          state.confirm_language()
          Window.focus("language")
        }
      >
        "Confirm"
      </button>
    }
  </div>
}

fn hint() -> Text {
  if state.span is none { return "Or tap a number for its whole line." }
  if state.current.lone_line() is not none { return "Tap another number for a run of lines." }

  if state.current.rung + 1 < state.ladder.size { return "Tap the yellow part again to widen it." }
  "That's the widest. Tap a word to start over."
}

// Every width that the selection can have, so that going too far is undone in one tap.
view Ladder() {
  task keep_rung_in_view {
    restart on state.current.rung

    Window.scroll_into_view("rung-{state.current.rung}")
  }

  <div class="ladder" role="group" aria-label="Width of the selection">
    for index, rung in state.ladder key index {
      <button
        id="rung-{index}"
        class.passed={index < state.current.rung}
        aria-pressed={index == state.current.rung}
        on.click={state.go_to_rung(index)}
      >
        {rung.level.name}
        lines = state.program.lines_of(rung.span)
        if lines.first < lines.last { <small>" {lines.first}–{lines.last}"</small> }
      </button>
    }
  </div>
}
