// The first step, which takes the code.
import icons { Icon }
import extra/code_view
import ./examples
import ./language_menu { LanguageMenu }
import ./pasting
import ./state

pub view PasteStep(on.done) {
  var text = state.current.code

  // Only the event before an edit has all that a phone's keyboard is putting in.
  var inserted = ""

  task pass_on_typing {
    restart on @text

    state.set_code(@text)
  }

  task show_replaced_code {
    restart on state.current.code

    @text = state.current.code
  }

  <hgroup>
    <h2>"Ask about " <mark>"the part"</mark> ", not the whole file."</h2>
    <p>
      "Paste your code and tap what puzzles you. You get a short message for your group chat, with the lines that it depends on."
    </p>
  </hgroup>
  <div class="code-field">
    <code_view.CodeField
      aria-label="Your code"
      placeholder="Paste the whole file here"
      language={state.code_language.name}
      value={edit @text}
      on.beforeinput={@inserted = event.text}
      on.input={
        is_pasted = pasting.is_paste(event.input_type, replace(edit @inserted, ""))
        if is_pasted { state.set_code(value, is_pasted: true) }
      }
    />
  </div>
  if state.has_code { <LanguageChoice/> } else { <Examples on.done={on.done()}/> }
  <div class="dock">
    <div class="dock-buttons">
      <button class="primary" disabled={not state.has_code} on.click={on.done()}>
        "Select a part"<Icon name={icons.arrow_right}/>
      </button>
    </div>
  </div>
}

view LanguageChoice() {
  <label>
    "Language"
    <LanguageMenu/>
    <small>"This decides what counts as a string or a comment, so correct it if it's wrong."</small>
  </label>
}

view Examples(on.done) {
  <section class="examples">
    <h3>"Or try it on one of these"</h3>
    for example in examples.all {
      <button
        aria-label={example.title}
        on.click={
          state.load(example)
          on.done()
        }
      >
        {example.title}
        <span class="badge">{example.language}</span>
      </button>
    }
  </section>
}
