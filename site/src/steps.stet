// Which step is showing. It's kept in the address, so that a phone's Back button goes back a step.
import router
import ./state

pub table Step | label: Str {
  paste        | "Paste"
  select       | "Select"
  ask          | "Ask"
}

live furthest: Step = if state.span is not none {
  :ask
} else if state.has_code {
  :select
} else {
  :paste
}

live wanted = Step.from_name(router.query("step") else "") else :paste

pub live shown = if Int(@wanted) <= Int(@furthest) { @wanted } else { @furthest }
pub live out_of_reach = Step.all.map(step => Int(step)).filter(index => index > Int(@furthest))

// Otherwise the page would jump ahead by itself as soon as the wanted step came within reach.
task correct_address {
  run while @shown != @wanted

  router.replace("?step={@shown.name}")
}

pub fn go_to(step: Step) {
  router.push("?step={step.name}")
  Window.scroll("html", 0, 0)
  if step == :select and state.selected_lines is some(lines) {
    Window.scroll_into_view("line-{lines.first}")
  }
}
