// The clipboard is behind a port so that a test can refuse, as browsers inside chat apps often do.

pub port Copier {
  write(text: Str) within 1m -> copied | refused
}

pub data BrowserCopier {}

pub BrowserCopier is Copier {
  fn write(self, text: Str) -> Copier.write {
    if await Clipboard.write(text) { :copied } else { :refused }
  }
}
