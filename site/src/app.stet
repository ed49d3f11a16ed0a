import widgets/tabs
import ./paste_step { PasteStep }
import ./select_step { SelectStep }
import ./steps { Step }

view Page() {
  <div class="page">
    <header>
      <h1><span class="logo" aria-hidden="true">`{?}`</span>"Tap to Ask"</h1>
    </header>
    <main>
      <tabs.Tabs
        id="steps"
        class="steps"
        aria-label="Steps"
        items={Step.all}
        selected={steps.shown}
        disabled={steps.out_of_reach}
        on.select={steps.go_to(value)}
      >
        view label(step) {
          <span class="step-number" aria-hidden="true">"{Int(step) + 1}"</span> {step.label}
        }
      </tabs.Tabs>
      <tabs.Panel id="steps" class="step">
        match steps.shown {
          :paste => <PasteStep on.done={steps.go_to(:select)}/>
          :select => <SelectStep/>
        }
      </tabs.Panel>
    </main>
  </div>
}
