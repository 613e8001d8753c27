import random
import ../pattern { digits, names, number, repeat, sequence, text }
import ./random_grammars { near_match, nested_repeats, random_forms, random_line, random_message }
import ./recorder { real_choices }

fn delay_grammar() -> Grammar {
  Grammar.new([text("MVT"), sequence([text("DL "), names(["WX", "ATC"]), number(0, 999)])])
}

fn is_foreign(line: Str) -> Bool { not line.is_ascii() }

fn choices_in(message: Str) -> List<Size> { of_message(delay_grammar(), message, is_foreign) }

test choices_in {
  ""                => [0]
  "MVT"             => [2, 0]
  "MVT\n"           => [2, 1, 0]
  "MVT\r\nDL ATC07" => [2, 2, 3, 1, 1, 0, 7, 0]
  "\n"              => [1, 0, 10, 1, 0]
  "é"               => [1, 1, 195, 169, 10, 0]
  "MVT\nA\r\r\nMVT" => [2, 1, 1, 0, 65, 13, 10, 2, 2, 0]
}

// The first and last option of each question that has more than one.
fn options_offered(grammar: Grammar, message: Str) -> List<(Size, Size)> {
  offered = real_choices(grammar, message).map(((question, _)) => (question.first, question.last))
  offered[1..offered.size - 1]
}

test "only what the grammar allows is asked about" {
  hours = Grammar.new([digits(3, 6, 23)])
  expect options_offered(hours, "007") == [(0, 2), (6, 9)]
  expect options_offered(hours, "017") == [(0, 2), (0, 9)]
  expect options_offered(hours, "021") == [(0, 2), (0, 3)]
  expect options_offered(Grammar.new([repeat(text("A"), 2, 3)]), "AAA") == [(0, 1)]
}

test "choices make the message that they came from, unless it's too long" (seed: Int, noise: Text) {
  var rng = random.new(seed)
  forms = random_forms(edit rng)
  grammar = Grammar.new(forms)
  message = random_message(edit rng, forms) + noise

  var script = Script.of(grammar, message, is_foreign)
  expect replay(grammar, message.size, edit script) == message.bytes
  expect script.answered == script.choices.size

  if message.is_empty() { return }
  script = Script.of(grammar, message, is_foreign)
  limit = rng.below(message.size)
  expect replay(grammar, limit, edit script) fails TooLong {}
}

test "a line's choices don't depend on the lines around it" (seed: Int) {
  var rng = random.new(seed), message = "", expected = List<Size>()
  forms = random_forms(edit rng)
  grammar = Grammar.new(forms)
  for _ in 0..6 {
    line: Text = if rng.chance(0.3) { "??" } else { random_line(edit rng, forms) }
    alone = of_message(grammar, "{line}\n", is_foreign)
    message.add("{line}\n")
    expected.extend(alone[..alone.size - 1])
  }

  expect of_message(grammar, message, is_foreign) == expected + [no_line]
}

test "the parser's choices rebuild long lines of nested repeats" (seed: Int) {
  var rng = random.new(seed)
  form = nested_repeats(edit rng, 3)
  grammar = Grammar.new([form])
  line = near_match(edit rng, form)
  var script = Script.of(grammar, line, is_foreign)
  expect replay(grammar, line.size, edit script) == line.bytes
  expect script.answered == script.choices.size
}
