// Gathers the bodies of the functions that are called, and of those that they call in turn.
import ./calls { Call }
import ./fitting { Fate }
import ./functions { Function }
import ./program { Lines, Program }
import ./shown { Reason }

pub data Body {
  // The position of the function's first token.
  key first: Int,
  name: Text,
  // From its header through its closing brace.
  extent: Lines,
  // Those of its own lines that have code and aren't selected. Then the headers and declarations
  // outside it that it needs, unless they're ordinary supporting lines.
  lines: List<Int>,
}

pub fn Body.is_shown(self, fates: [Fate]) -> Bool { @lines.all(line => fates[line - 1].is_shown) }

// The nearest function comes first. `direct` has the calls of the selection and its ordinary
// supporting lines. `reasons` has those lines, and gets the rest.
pub fn gather(
  program: Program,
  selected: Lines,
  direct: [Call],
  edit reasons: Map<Int, Reason>,
) -> List<Body> {
  code = program.outline.code
  ordinary = Set.of(reasons.keys())
  has_code = lines_with_code(program)
  var found = List<Body>()
  for function in reached(program, selected, direct) {
    extent = Lines { first: code[function.first].line, last: code[function.last].last_line }
    var lines = List<Int>(), seen = Set<Int>()
    for (line, reason) in own_lines(program, function, extent) + outer_lines(program, function) {
      is_wanted = if extent.has(line) { has_code[line - 1] } else { not ordinary.has(line) }
      if not is_wanted or selected.has(line) or seen.has(line) { continue }
      seen.add(line)
      lines.push(line)
      if not reasons.has(line) { reasons[line] = reason }
    }

    found.push(Body { first: function.first, name: function.name, extent, lines })
  }

  found
}

// The functions by how many calls away they are, then by how near the selection their nearest such
// call is, and then in the order of the code.
fn reached(program: Program, selected: Lines, direct: [Call]) -> List<Function> {
  var found = List<Function>(), known = Set<Text>(), level = direct.list()
  while not level.is_empty() {
    var ranked = List<(Int, Function)>()
    for call in level.sorted_by(call => distance(program, selected, call)) {
      if known.has(call.name) { continue }
      known.add(call.name)
      for function in program.glossary.functions_named(call.name) {
        ranked.push((distance(program, selected, call), function))
      }
    }

    level.clear()
    for (_, function) in ranked.sorted_by(((away, function)) => (away, function.start)) {
      found.push(function)
      from = program.calls.partition_point(call => call.at < function.start)
      level.extend(
        program.calls[from..program.calls.partition_point(call => call.at <= function.last)]
      )
    }
  }

  found
}

fn distance(program: Program, selected: Lines, call: Call) -> Int {
  selected.distance_to(program.outline.code[call.at].line)
}

fn own_lines(program: Program, function: Function, extent: Lines) -> List<(Int, Reason)> {
  header_end = program.outline.code[function.header_last].line
  List.filled_by(extent.last - extent.first + 1, offset => {
    line = extent.first + offset
    reason: Reason = if line <= header_end {
      :declares(function.name)
    } else {
      :in_body(function.name)
    }

    (line, reason)
  })
}

// The headers around a function, and the declarations of the outer variables that it uses, which
// come with their own headers.
fn outer_lines(program: Program, function: Function) -> List<(Int, Reason)> {
  outline = program.outline
  from = program.mentions.partition_point(mention => mention.at < function.start)
  to = program.mentions.partition_point(mention => mention.at <= function.last)
  declarations = Set.of(
    program.mentions[from..to]
      .flat_map(mention => program.glossary.declarations_of(outline, mention))
      .filter(at => not function.first <= at <= function.last)
  )

  var found = List<(Int, Reason)>(), places: List<Int> = [function.first]
  for at in declarations {
    lines = shown.written_lines(program, outline.statement_at(at)) + [outline.code[at].line]
    found.append(shown.because(:declares(outline.text(at)), lines))
    places.push(at)
  }

  var followed_cases = Set<Int>()
  for at in places {
    found.append(shown.headers_around(program, at, edit followed_cases))
    found.append(shown.because(:header, shown.closing_whiles(program, at).map(pair => pair.1)))
  }

  found
}

// Whether each line has anything but space and comments. Line 1 is at index 0.
fn lines_with_code(program: Program) -> List<Bool> {
  var found = List.filled(program.lines.size, false)
  for token in program.outline.code {
    for index in token.line - 1..token.last_line {
      found[index] = found[index] or not program.lines[index].is_blank()
    }
  }

  found
}
