// How often each choice was made in the samples.

import ./choices
import ./grammar { Grammar }

// How many times an option was chosen in a context.
pub data Tally { context: Size, option: Size, count: Int } where count > 0

// Each site's tallies are in order of context, and then of option.
pub data Counts { by_site: List<List<Tally>> }

pub fn Counts.of(grammar: Grammar, samples: [Text]) -> Counts {
  var seen = List.filled(grammar.sites.size, Map<(Size, Size), Int>())
  for sample in samples {
    choices.each_answer(
      grammar,
      sample,
      _ => false,
      (question, option) => { seen[question.site].increment((question.context, option)) },
    )
  }

  Counts { by_site: seen.map(sorted_tallies) }
}

fn sorted_tallies(seen: Map<(Size, Size), Int>) -> List<Tally> {
  var tallies = List<Tally>()
  for (context, option), count in seen { tallies.push(Tally { context, option, count }) }
  tallies.sort_by(tally => (tally.context, tally.option))
  tallies
}
