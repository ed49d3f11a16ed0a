// Which of a program's writes may have run before the selection does.
import ./program { Lines, Program }

pub type Reach {
  // Every write before this position counts. It's past the selection and the loops that hold it.
  end: Int,
  // The functions that the selection begins and ends in, by their indexes. Code that's outside
  // every function is in none.
  homes: List<Int?>,
}

// The selection has the tokens from `first` up to `end`, and is on the `selected` lines.
pub fn of(program: Program, selected: Lines, first: Int, end: Int) -> Reach {
  if end == 0 { return Reach { end, homes: [none] } }
  outline = program.outline
  outermost_loop = outline.statements_around(end - 1).last_where(statement => {
    outline.is_loop(statement) and outline.code[statement.first].line <= selected.first
  })

  Reach {
    end: outermost_loop.map(statement => statement.chain_last + 1) else end,
    homes: [min(first, end - 1), end - 1].map(at => {
      program.functions.find_last_where(function => function.first <= at <= function.last)
    }),
  }
}

pub fn Reach.takes_in(self, program: Program, write: Int) -> Bool {
  if write < @end { return true }

  // A function's name is no variable, and only a call brings a later one.
  if program.glossary.definitions.get(write)?.is_assigned == false { return false }
  not @homes.has(program.functions.find_last_where(it => it.start <= write <= it.last))
}
