import icons { Icon }
import site
import widgets/tabs
import widgets/toasts
import ./ask_step { AskStep }
import ./copier { BrowserCopier, Copier }
import ./examples
import ./paste_step { PasteStep }
import ./preview { Bubble, Chat }
import ./select_step { SelectStep }
import ./state
import ./steps { Step }

// Mobile data costs money, so after one visit the page opens without any.
const config = site.Config {
  base: "./",
  offline: site.Offline { files: ["icon.png"] },
  install: site.Install {
    name: "Tap to Ask About Code",
    short_name: "Tap to Ask",
    icon: "icon.png",
    theme_color: "#0b5c40",
  },
}

// The code stays on the device, unless its writer follows the WhatsApp link.
claim never uses network

with Copier = BrowserCopier {}

view Page() {
  <div class="page">
    <header>
      <h1><span class="logo" aria-hidden="true">`{?}`</span>"Tap to Ask"</h1>
      if state.has_code {
        <button
          class="ghost"
          on.click={
            state.start_over()
            steps.go_to(:paste)
          }
        >
          <Icon name={icons.plus}/>"New question"
        </button>
      }
    </header>
    <main>
      <tabs.Tabs
        id="steps"
        class="steps"
        aria-label="Steps"
        items={Step.all}
        selected={steps.shown}
        disabled={steps.out_of_reach}
        on.select={steps.go_to(value)}
      >
        view label(step) {
          <span class="step-number" aria-hidden="true">"{Int(step) + 1}"</span> {step.label}
        }
      </tabs.Tabs>
      <tabs.Panel id="steps" class="step">
        match steps.shown {
          :paste => <PasteStep on.done={steps.go_to(:select)}/>
          :select => <SelectStep on.done={steps.go_to(:ask)}/>
          :ask => if state.outgoing is some(sent) { <AskStep sent={sent}/> }
        }
      </tabs.Panel>
    </main>
    <aside><SidePreview/></aside>
    <toasts.ToastList/>
  </div>
}

view SidePreview() {
  if state.outgoing is some(sent) {
    <Chat title={state.summary}><Bubble sent={sent}/></Chat>
  } else if state.has_code {
    <Chat title="Your message">
      <p class="waiting">"It will appear here once you select a part."</p>
    </Chat>
  } else {
    <Chat title="A message looks like this"><Bubble sent={examples.sample_message()}/></Chat>
  }
}
