import random
import ../pattern { names, number, sequence, text }
import ./random_grammars { random_forms, random_line }

fn delay_grammar() -> Grammar {
  Grammar.new([text("MVT"), sequence([text("DL "), names(["WX", "ATC"]), number(0, 999)])])
}

fn is_foreign(line: Str) -> Bool { not line.is_ascii() }

fn choices_in(message: Str) -> List<Size> { of_message(delay_grammar(), message, is_foreign) }

test choices_in {
  ""                => [0]
  "MVT"             => [2, 0]
  "MVT\n"           => [2, 1, 0]
  "MVT\r\nDL ATC07" => [2, 2, 3, 1, 1, 0, 7, 0]
  "\n"              => [1, 0, 10, 1, 0]
  "é"               => [1, 1, 195, 169, 10, 0]
  "MVT\nA\r\r\nMVT" => [2, 1, 1, 0, 65, 13, 10, 2, 2, 0]
}

test "a line's choices don't depend on the lines around it" (seed: Int) {
  var rng = random.new(seed), message = "", expected = List<Size>()
  forms = random_forms(edit rng)
  grammar = Grammar.new(forms)
  for _ in 0..6 {
    line: Text = if rng.chance(0.3) { "??" } else { random_line(edit rng, forms) }
    alone = of_message(grammar, "{line}\n", is_foreign)
    message.add("{line}\n")
    expected.extend(alone[..alone.size - 1])
  }

  expect of_message(grammar, message, is_foreign) == expected + [no_line]
}
