import random
import ../pattern { names }
import ./grammar { plain_byte_site }
import ./marks { unmarked, with_marks }
import ./plain_fields { findings_in }
import ./random_grammars { random_forms, random_message }
import ./recorder { all_choices, real_choices }

test "the counts are of every choice in the samples, and of nothing else" (seed: Int) {
  var rng = random.new(seed)
  forms = random_forms(edit rng)
  grammar = Grammar.new(forms)
  samples = List.filled_by(10, _ => random_message(edit rng, forms))

  var made = Map<(Size, Size, Size), Int>(), counted = Map<(Size, Size, Size), Int>()
  for (question, option) in samples.flat_map(sample => real_choices(grammar, sample)) {
    made.increment((question.site, question.context, option))
  }

  for site, tallies in Census.of(grammar, samples).counts.by_site {
    for tally in tallies { counted[(site, tally.row_id, tally.option)] = tally.count }
  }

  expect counted == made
}

test "many samples, and long ones, are counted in full" {
  var samples: List<Text> = List.filled(70_000, "LHR")
  samples.push("JFK\n".repeat(70_000))
  counts = Census.of(Grammar.new([names(["LHR", "JFK"])]), samples).counts
  expect counts.by_site[counts.by_site.size - 1] == [
    Tally { row_id: 0, option: 0, count: 70_000 },
    Tally { row_id: 0, option: 1, count: 70_000 },
  ]
}

test "each choice is counted with the value that a plain search gives it" (seed: Int) {
  var rng = random.new(seed)
  bare = random_forms(edit rng).map(unmarked)
  forms = with_marks(edit rng, bare)
  grammar = Grammar.new(forms)
  samples = List.filled_by(5, _ => random_message(edit rng, forms))

  var made = Map<(Size, List<u8>, Size, Size), Int>(), counted = copy made
  for sample in samples {
    in_forms = all_choices(grammar, sample).filter(((asked, _)) => asked.site > plain_byte_site)
    values = findings_in(forms, sample).values
    expect values.size == in_forms.size
    for i, (question, option) in in_forms {
      if values[i] is some(value) and not question.has_one_answer() {
        made.increment((question.site, copy value.bytes, question.context, option))
      }
    }
  }

  counts = Census.of(grammar, samples).counts
  for site, tallies in counts.by_value {
    contexts = grammar.sites[site].contexts
    for Tally { row_id, option, count } in tallies {
      counted[(site, counts.values[row_id / contexts], row_id % contexts, option)] = count
    }
  }

  expect counted == made
  expect counts.by_site == Census.of(Grammar.new(bare), samples).counts.by_site
  expect counts == Census.of(grammar, samples.reversed()).counts
}

test "each sample votes just as it's counted by itself" (seed: Int) {
  var rng = random.new(seed)
  forms = random_forms(edit rng)
  grammar = Grammar.new(forms)
  samples = List.filled_by(5, _ => random_message(edit rng, forms)).repeat(2)

  // The keys are a site, a value, a context, an option, and its share of a sample's choices there.
  var expected = Map<(Size, List<u8>, Size, Size, Int, Int), Int>(), cast = copy expected
  for sample in samples {
    alone = Census.of(grammar, [sample]).counts
    for site, tallies in alone.by_value {
      contexts = grammar.sites[site].contexts
      for Tally { row_id, option, count } in tallies {
        out_of = tallies.filter(other => other.row_id == row_id).sum(other => other.count)
        value = alone.values[row_id / contexts]
        expected.increment((site, value, row_id % contexts, option, count, out_of))
      }
    }
  }

  census = Census.of(grammar, samples)
  for site, votes in census.votes {
    contexts = grammar.sites[site].contexts
    for (vote, voters) in votes {
      value = census.counts.values[vote.row_id / contexts]
      key = (site, value, vote.row_id % contexts, vote.option, Int(vote.times), Int(vote.out_of))
      cast[key] = voters
    }
  }

  expect cast == expected
}
