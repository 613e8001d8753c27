import random { Rng }
import ./census { Census }
import ./counts { Tally, max_total }
import ./random_grammars { random_forms, random_message }
import ./saved

// Counts that no real samples would give, from tiny ones up to the largest that can be loaded.
fn forged_tallies(edit rng: Rng, rows: Size, options: Size) -> List<Tally> {
  var tallies = List<Tally>(), left = max_total
  for row_id in 0..min(rows, 4) {
    for option in 0..min(options, 12) {
      count = min(left, 1 << rng.below(57))
      if count == 0 or rng.chance(0.6) { continue }
      tallies.push(Tally { row_id, option, count })
      left -= count
    }
  }

  tallies
}

// The values are those of the message, so that it meets the counts that are forged for them.
fn forged_model(edit rng: Rng, grammar: Grammar, message: Str) -> Model {
  var forged = Census.of(grammar, [message]).counts
  for i, site in grammar.sites {
    forged.by_site[i] = forged_tallies(edit rng, site.contexts, site.options)
    if site.given is none { continue }
    rows = site.contexts * forged.values.size
    forged.by_value[i] = forged_tallies(edit rng, rows, site.options)
  }

  Model.new(grammar, saved.read(grammar, saved.write(grammar, forged)))
}

// The proofs leave out a call of `write` that stops at its own check, so this looks for one.
test "long messages are written and come back, even with a forged model" (seed: Int) {
  var rng = random.new(seed)
  forms = random_forms(edit rng)
  grammar = Grammar.new(forms)
  message = List.filled_by(30, _ => random_message(edit rng, forms)).join("")
  model = forged_model(edit rng, grammar, message)
  packet = write(grammar, model, message)
  expect read(grammar, model, packet, message.size, block: 1) == message.bytes
}
