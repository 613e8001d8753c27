// Turns a message into a list of choices. replay.stet turns them back into the message.
//
// Each line is a choice of its kind, then its own choices, and then a choice of its ending. A plain
// line's own choices are whether it's verbatim, and then its bytes, followed by a line feed.
// Training never makes a line verbatim, so a verbatim byte always costs exactly a byte.

import ./grammar { Ending, Grammar, first_form, no_line, plain_line }
import ./parser { Parser, parse_alone }

// A line as it stands in its message, before it's parsed.
pub data RawLine { text: Str, ending: Ending }

// Splits off the first line, and returns it with the text after it.
pub fn first_line(text: Str) -> (RawLine, Str) {
  claim result.0.text.bytes + result.0.ending.spelling.bytes + result.1.bytes == text.bytes
  claim not result.0.text.has('\n')
  claim if result.0.ending is :missing { result.1.is_empty() }
  claim if result.0.ending is :lf { not result.0.text.ends_with("\r") }
  claim never panics

  (line, after) = text.cut('\n')
  rest = after else return (RawLine { text: line, ending: :missing }, "")
  if line.strip_suffix("\r") is some(bare) { return (RawLine { text: bare, ending: :cr_lf }, rest) }
  (RawLine { text: line, ending: :lf }, rest)
}

// The choices are those of each of the text's lines in turn, and each line's are its own.
pub spec fn go_line_by_line(choices: [Size], grammar: Grammar, text: Str) -> Bool {
  decreases text.size

  if text.is_empty() { return choices == [no_line] }
  (line, rest) = first_line(text)
  own = of_line(grammar, line, is_verbatim: choices.get(1) == 1)
  if line.ending is :missing { return choices == own }
  own.is_prefix_of(choices) and go_line_by_line(choices[own.size..], grammar, rest)
}

// A line is only plain if it doesn't parse by itself.
spec fn of_line(grammar: Grammar, line: RawLine, is_verbatim: Bool) -> List<Size> {
  ending = Size(Int(line.ending))
  if parse_alone(grammar, line.text) is some(parsed) {
    return [Size(first_form + parsed.form)] + parsed.choices + [ending]
  }

  [Size(plain_line), Size(Int(is_verbatim))]
    + spelled_out(line.text)
    + [Size(end_of_plain_line), ending]
}

spec fn spelled_out(bytes: [u8]) -> List<Size> { bytes.map(byte => Size(byte)) }

// The `is_verbatim` for all but encoding, which alone has a model's odds to decide by.
pub fn never_verbatim(_line: Str) -> Bool { false }

// `is_verbatim` is asked about each line that doesn't parse.
internal fn of_message(grammar: Grammar, message: Str, is_verbatim: fn(Str) -> Bool) -> List<Size> {
  claim go_line_by_line(result, grammar, message)

  var choices = List<Size>(), parser = Parser.new(), rest = message
  while not rest.is_empty() {
    invariant every later: List<Size> {
      if choices.size + later.size <= 1 << 48 and go_line_by_line(later, grammar, rest) {
        go_line_by_line(choices + later, grammar, message)
      }
    }

    (line, after) = first_line(rest)
    spec start = choices.size
    add_line(grammar, line, edit parser, edit choices, is_verbatim)
    spec own = choices[start..]
    prove if line.ending is :missing {
      go_line_by_line(own, grammar, rest)
    } else {
      every later: List<Size> {
        if go_line_by_line(later, grammar, after) { go_line_by_line(own + later, grammar, rest) }
      }
    }

    if line.ending is :missing { return choices }
    rest = after
  }

  choices.push(no_line)
  choices
}

inline fn add_line(
  grammar: Grammar,
  line: RawLine,
  edit parser: Parser,
  edit choices: List<Size>,
  is_verbatim: fn(Str) -> Bool,
) {
  claim choices == old choices + of_line(grammar, line, choices.get(old choices.size + 1) == 1)

  kind_at = choices.size
  choices.push(plain_line)
  if parser.parse(grammar, line.text, edit choices) is some(form) {
    choices[kind_at] = first_form + form
  } else {
    choices.push(Int(is_verbatim(line.text)))
    spec before = choices
    for done, byte in line.text.bytes {
      invariant choices == before + spelled_out(line.text.bytes[..done])

      choices.push(byte)
    }

    choices.push(end_of_plain_line)
  }

  choices.push(Int(line.ending))
}

pub const end_of_plain_line: u8 = '\n'
