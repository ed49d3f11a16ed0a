// Programs to try the page on. Each has a mistake that students often make.
import ./draft { Draft }
import ./message { Message, Wording }
import ./program { Lines, Program }
import ./support

pub data Example { key title: Text, language: Text, code: Text, wording: Wording }

const results: Str = embed "examples/Results.java"
const airtime: Str = embed "examples/airtime.js"
const fares: Str = embed "examples/fares.c"

pub const all: List<Example> = [
  Example {
    title: "A GPA that's too low",
    language: "Java",
    code: results,
    wording: Wording {
      question: "Why does my GPA lose its decimals?",
      expected: "4.125",
      happened: "4.0",
    },
  },
  Example {
    title: "Airtime that adds up wrong",
    language: "JavaScript",
    code: airtime,
    wording: Wording {
      question: "Why is my balance so big after one top-up?",
      expected: "₦700",
      happened: "₦200500",
    },
  },
  Example {
    title: "A bus fare that never changes",
    language: "C",
    code: fares,
    wording: Wording {
      question: "Why does everyone get the student fare?",
      expected: "800 for a worker",
      happened: "400 for everyone",
    },
  },
]

// The words that come with this code, which are blank unless it's an example's.
pub fn wording_for(code: Str) -> Wording {
  all.first_where(example => example.code == code)?.wording else Wording {}
}

// What the first example gives when the line with its mistake is selected.
pub fn sample_message() -> Message {
  program = Program(results, :java)
  span = program.span_of(Lines { first: 18, last: 18 })
  Draft { wording: all[0].wording }.compose(program, span, support.gather(program, span))
}
