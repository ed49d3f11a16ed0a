// Lays a program out as lines of pieces to tap.
import ./program { Program }
import ./tokens { Token }

pub type Ink = name | keyword | number | string | comment | punctuation

// As much of a token as is on one line, and the space before it. `start` is the token's.
pub data Piece { key start: Int, space: Text, text: Text, ink: Ink }

pub data Line { key number: Int, indent: Int, pieces: List<Piece> = [] }

pub fn lay_out(program: Program) -> List<Line> {
  var lines = List.filled_by(program.lines.size, index => Line {
    number: index + 1,
    indent: tokens.indent_of(program.lines[index]),
  })

  var done = 0
  for token in program.tokens {
    for offset, text in program.source[token.start..token.end].split_text("\n") {
      if text.is_blank() { continue }
      edit pieces = lines[token.line - 1 + offset].pieces
      space = if pieces.is_empty() { "" } else { program.source[done..token.start] }
      pieces.push(Piece { start: token.start, space, text: text.trim_start(), ink: ink_of(token) })
    }

    done = token.end
  }

  lines
}

fn ink_of(token: Token) -> Ink {
  match token.kind {
    :word => if token.is_name { :name } else { :keyword }
    :number => :number
    :string => :string
    :comment | :markup | :html => :comment
    else => :punctuation
  }
}
