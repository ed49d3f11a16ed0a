// C#'s #region and #endregion, each of which is a comment, title and all.
import ./language { Language }
import ./prose { Extent, blanks, letters }

pub fn read(code: [u8]) -> Extent? {
  if directive(code) is not "region" | "endregion" { return none }
  Extent { size: code.find('\n') else code.size }
}

// C# may be taken for another language, where a line that begins with #endregion gives it away.
pub fn are_in_use(source: [u8], language: Language) -> Bool {
  match language {
    :csharp => true
    :css | :php => false
    else => source.split('\n').list().any(line => directive(line.trim_start()) == "endregion")
  }
}

// The word after a #, or else nothing.
fn directive(code: [u8]) -> [u8] {
  if code is not ['#', ..] { return [] }
  start = code.skip(1, blanks)
  code[start..code.skip(start, letters)]
}
