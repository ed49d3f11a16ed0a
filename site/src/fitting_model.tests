// What's counted toward the limit, against a plain model of any mix of gathered lines and ticks.
import ./bodies { Body }
import ./code_helpers { line_numbers }
import ./draft { Draft }
import ./program { Lines, Program }
import ./support { Support }

type Tick = untouched | ticked | unticked
type Owner = near | middle | far

// One line of the code. `owner` is the function whose body needs it.
data Plan { is_bracket: Bool, is_ordinary: Bool, owner: Owner?, tick: Tick }
type Plans = List<Plan> where 1 <= it.size <= 12

fn numbers(plans: [Plan], passes: fn(Plan) -> Bool) -> List<Int> {
  List.filled_by(plans.size, index => Int(index) + 1).filter(line => passes(plans[line - 1]))
}

fn sent_lines(plans: [Plan], selected: Lines, pinned: Owner?, limit: Int) -> List<Int> {
  program = Program(plans.map(it => if it.is_bracket { "});" } else { "a();" }).join("\n"), :c)
  found = Support {
    ordinary: numbers(plans, it => it.is_ordinary),
    bodies: Owner.all.map(owner => Body {
      first: Int(owner),
      name: owner.name,
      extent: Lines { first: 1, last: plans.size },
      lines: numbers(plans, it => it.owner == owner),
    }),
  }

  asked = Draft {
    limit,
    added: numbers(plans, it => it.tick == :ticked),
    removed: numbers(plans, it => it.tick == :unticked),
    added_functions: Owner.all.filter(owner => pinned == owner).map(owner => Int(owner)),
  }

  line_numbers(asked.compose(program, program.span_of(selected), found))
}

// It's lower for a nearer line.
fn rank(line: Int, selected: Lines) -> (Int, Int) {
  (max(selected.first - line, line - selected.last), line)
}

fn modeled_lines(plans: [Plan], selected: Lines, pinned: Owner?, limit: Int) -> List<Int> {
  counted = numbers(plans, it => not it.is_bracket)
  ordinary = numbers(plans, it => it.is_ordinary and it.tick != :unticked)
  var kept = numbers(plans, it => it.tick == :ticked)
  for line in selected.first..=selected.last { kept.push(line) }
  for line in ordinary.sorted_by(line => rank(line, selected)) {
    if counted.count(it => it == line or kept.has(it)) > limit { break }
    kept.push(line)
  }

  kept += numbers(plans, it => pinned is not none and it.owner == pinned and it.tick != :unticked)
  for owner in Owner.all {
    share = numbers(plans, it => it.owner == owner and it.tick != :unticked)
    cut = ordinary.filter(line => not kept.has(line))
    if share.any(
      line => not kept.has(line) and cut.any(other => rank(other, selected) <= rank(line, selected))
    ) {
      break
    }

    if counted.count(it => share.has(it) or kept.has(it)) > limit { break }
    kept += share
  }

  Set.of(kept).keys().sorted()
}

test "a message has the model's lines, and all that it would have if bracket lines counted" (
  plans: Plans,
  start: u8,
  is_run: Bool,
  pinned: Owner?,
) {
  set_time_limit(120s)
  first = Int(start) % plans.size + 1
  selected = Lines { first, last: if is_run { min(first + 2, plans.size) } else { first } }
  all_counted = plans.map(it => Plan { ..it, is_bracket: false })
  for limit in 1..=plans.size {
    sent = sent_lines(plans, selected, pinned, limit)
    before = sent_lines(all_counted, selected, pinned, limit)
    expect (limit, sent) == (limit, modeled_lines(plans, selected, pinned, limit))
    expect (limit, before) == (limit, modeled_lines(all_counted, selected, pinned, limit))
    expect before.all(line => sent.has(line))
  }
}
