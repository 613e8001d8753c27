import random { Rng }
import ./counts { Counts, Tally, max_total }
import ./grammar { Site }
import ./plain_parser { random_forms, random_message }
import ./saved

// Counts that no real samples would give, from tiny ones up to the largest that can be loaded.
fn forged_tallies(edit rng: Rng, site: Site) -> List<Tally> {
  var tallies = List<Tally>(), left = max_total
  for context in 0..min(site.contexts, 4) {
    for option in 0..min(site.options, 12) {
      count = min(left, 1 << rng.below(57))
      if count == 0 or rng.chance(0.6) { continue }
      tallies.push(Tally { context, option, count })
      left -= count
    }
  }

  tallies
}

fn forged_model(edit rng: Rng, grammar: Grammar) -> Model {
  forged = Counts { by_site: grammar.sites.map(site => forged_tallies(edit rng, site)) }
  Model.new(grammar, saved.read(grammar, saved.write(grammar, forged)))
}

// The proofs leave out a call of `write` that stops at its own check, so this looks for one.
test "long messages are written and come back, even with a forged model" (seed: Int) {
  var rng = random.new(seed)
  forms = random_forms(edit rng)
  grammar = Grammar.new(forms)
  model = forged_model(edit rng, grammar)
  message = List.filled_by(30, _ => random_message(edit rng, forms)).join("")
  expect read(grammar, model, write(grammar, model, message), message.size) == message.bytes
}
