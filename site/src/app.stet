import ./paste_step { PasteStep }

view Page() {
  <div class="page">
    <header>
      <h1><span class="logo" aria-hidden="true">`{?}`</span>"Tap to Ask"</h1>
    </header>
    <main>
      <div class="step"><PasteStep/></div>
    </main>
  </div>
}
