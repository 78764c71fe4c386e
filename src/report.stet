// Lays out an answer for the terminal.
import printf
import ./analysis { Step }
import ./answers { Answer }
import ./syntax { Module }

const width = 100

// Remarks stay this wide, however deeply they're indented.
const min_remark_width = 60

pub const cost_model = """
  These are upper bounds for the worst case. They assume that numbers which steer the code are
  whole, that no two inputs share an object, and that arithmetic and hashing take one step.
  A small value that's added or multiplied is taken to be a number. If it's a string, annotate it.
  A sum or a product of a collection's items is taken to have few digits.

  """

// The student's code could hold anything, including commands for the terminal.
fn printable(text: Str) -> Text { printf.replace_control_chars(text.replace("\t", " ")) }

fn source_line(module: Module, line: Int) -> Text { printable(module.lines[line - 1].trim()) }

// Splits at spaces, but keeps each formula and each quotation of code in one piece.
fn phrases(text: Str) -> List<Text> {
  var pieces = List<Text>(), is_open = false
  for word in text.words() {
    is_operator = ["=", "+", "×", "≥", "≤"].has(word)
    if edit pieces.last() is some(piece) and (is_open or is_operator) {
      piece.add(" {word}")
    } else {
      pieces.push(word)
    }

    piece = pieces[pieces.size - 1]
    is_open = is_operator
      or word == "Σ"
      or piece.count("`") % 2 == 1
      or (not piece.has('`') and piece.count("(") > piece.count(")"))
  }

  pieces
}

fn wrapped(text: Str, margin: Str = "  ") -> Text {
  room = max(width - margin.size, min_remark_width)
  var lines = List<Text>()
  for word in phrases(printable(text)) {
    if edit lines.last() is some(line) and line.char_count() + 1 + word.char_count() <= room {
      line.add(" {word}")
    } else {
      lines.push(word)
    }
  }

  lines.map(line => "{margin}{line}\n").join("")
}

fn steps_text(steps: [Step]) -> Text {
  var cost_width = "cost".size
  for step in steps {
    if step.content is :line(_, _, cost) { cost_width = max(cost_width, cost.char_count()) }
  }

  var text = "  line  cost\n"
  for step in steps {
    match step.content {
      :line(number, source, cost) => {
        code = " ".repeat(2 * step.depth) + printable(source)
        text.add("{"{number}".pad_start(6)}  {printable(cost).pad_end(cost_width)}  {code}\n")
      }
      :remark(remark) | :dead_code(remark) | :unsaved(remark) =>
        text.add(wrapped(remark, " ".repeat(10 + cost_width + 2 * step.depth) + "# "))
    }
  }

  text
}

pub fn text(module: Module, function: Size, answer: Answer) -> Text {
  name = printable(module.functions[function].name)
  match answer {
    :bounded(explanation) => {
      assumptions = wrapped(explanation.assumptions.join(" "))
      "{name}: {printable(explanation.bound_text)}\n{assumptions}\n{steps_text( explanation.steps)}"
    }
    :unknown(unknown) => {
      reason = wrapped("There's no answer because {unknown.reason}.")
      "{name}: unknown\n  line {unknown.line}: {source_line(module, unknown.line)}\n{reason}"
    }
  }
}
