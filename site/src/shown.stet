// Which lines a statement is shown by, and which headers come with it.
import ./cases
import ./functions { Function }
import ./outline { Statement }
import ./program { Program }

// Why a line is gathered.
pub type Reason =
  | header
  | falls_through
  | declares(Text)
  | sets(Text)
  | in_body(Text)
  // It has the variable that the selected field's chain begins with.
  | begins_chain

// A statement that's longer than this, such as a table of data, is shown by its first line.
const max_statement_lines = 5

// The headers around a token, and the cases that fall through to it. `followed_cases` has the first
// tokens of the cases that were followed upward before, since many tokens may lead to the same one.
pub fn headers_around(
  program: Program,
  at: Int,
  edit followed_cases: Set<Int>,
) -> List<(Int, Reason)> {
  outline = program.outline
  statements = outline.statements_around(at)
  var found = because(:header, statements.flat_map(statement => header_lines(program, statement)))
  found.append(because(:header, outline.openers_around(at).map(open => outline.code[open].line)))
  for statement in statements {
    var below = statement
    while below.is_case and not followed_cases.has(below.first) {
      followed_cases.add(below.first)
      fall = cases.falling_into(outline, below, program.language) else break
      if fall.ending is some(ending) {
        found.append(because(:falls_through, run_lines(program, ending.first, ending.chain_last)))
      }

      found.append(because(:header, header_lines(program, fall.case)))
      below = fall.case
    }
  }

  found
}

pub fn because(reason: Reason, lines: [Int]) -> List<(Int, Reason)> {
  lines.map(line => (line, reason))
}

// For each `do` that a token is in, its own line beside each line of its closing `while`.
pub fn closing_whiles(program: Program, at: Int) -> List<(Int, Int)> {
  outline = program.outline
  var found = List<(Int, Int)>()
  for statement in outline.statements_around(at) {
    if outline.text(statement.lead) != "do" or statement.last == statement.chain_last { continue }
    for line in header_lines(program, outline.statement_at(statement.last + 1)) {
      found.push((outline.code[statement.lead].line, line))
    }
  }

  found
}

// A value's block is part of the write. Any other block, such as a function's, is left out.
pub fn written_lines(program: Program, statement: Statement) -> List<Int> {
  if statement.role != :value { return header_lines(program, statement) }
  lines_if_few(program, statement.first, statement.last) else header_lines(program, statement)
}

pub fn function_header(program: Program, function: Function) -> List<Int> {
  run_lines(program, function.first, function.header_last)
}

fn header_lines(program: Program, statement: Statement) -> List<Int> {
  run_lines(program, statement.first, statement.header_last)
}

fn run_lines(program: Program, from: Int, to: Int) -> List<Int> {
  lines_if_few(program, from, to) else [program.outline.code[from].line]
}

// The lines from one token through another, unless they're too many to show.
fn lines_if_few(program: Program, from: Int, to: Int) -> List<Int>? {
  first = program.outline.code[from].line
  count = program.outline.code[to].last_line - first + 1
  if count > max_statement_lines { none } else { List.filled_by(count, offset => first + offset) }
}
