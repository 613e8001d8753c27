import random
import ./random_grammars { near_match, nested_repeats, random_forms, random_message }

fn script_of(grammar: Grammar, message: Str) -> Script {
  Script.of(grammar, message, is_verbatim: line => not line.is_ascii())
}

test "choices make the message that they came from, unless it's too long" (seed: Int, noise: Text) {
  var rng = random.new(seed)
  forms = random_forms(edit rng)
  grammar = Grammar.new(forms)
  message = random_message(edit rng, forms) + noise

  var script = script_of(grammar, message)
  expect replay(grammar, message.size, edit script) == message.bytes
  expect script.answered == script.choices.size

  if message.is_empty() { return }
  script = script_of(grammar, message)
  limit = rng.below(message.size)
  expect replay(grammar, limit, edit script) fails TooLong {}
}

test "the parser's choices rebuild long lines of nested repeats" (seed: Int) {
  var rng = random.new(seed)
  form = nested_repeats(edit rng, 3)
  grammar = Grammar.new([form])
  line = near_match(edit rng, form)
  var script = script_of(grammar, line)
  expect replay(grammar, line.size, edit script) == line.bytes
  expect script.answered == script.choices.size
}
