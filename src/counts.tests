import random
import ../pattern { names }
import ./plain_parser { random_forms, random_message }
import ./recorder { real_choices }

test "the counts are of every choice in the samples, and of nothing else" (seed: Int) {
  var rng = random.new(seed)
  forms = random_forms(edit rng)
  grammar = Grammar.new(forms)
  samples = List.filled_by(10, _ => random_message(edit rng, forms))

  var made = Map<(Size, Size, Size), Int>(), counted = Map<(Size, Size, Size), Int>()
  for (question, option) in samples.flat_map(sample => real_choices(grammar, sample)) {
    made.increment((question.site, question.context, option))
  }

  for site, tallies in Counts.of(grammar, samples).by_site {
    for tally in tallies { counted[(site, tally.context, tally.option)] = tally.count }
  }

  expect counted == made
}

test "many samples, and long ones, are counted in full" {
  var samples: List<Text> = List.filled(70_000, "LHR")
  samples.push("JFK\n".repeat(70_000))
  counts = Counts.of(Grammar.new([names(["LHR", "JFK"])]), samples)
  expect counts.by_site[counts.by_site.size - 1] == [
    Tally { context: 0, option: 0, count: 70_000 },
    Tally { context: 0, option: 1, count: 70_000 },
  ]
}
