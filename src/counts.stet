// How often each choice was made in the samples.

import ./choices { Answer, Answerer, Question, Script, Setting, Transcript }
import ./grammar { Grammar, Site }

// How many times an option was chosen in a context.
pub data Tally { context: Size, option: Size, count: Int } where count > 0

// Each site's tallies are in order of context, and then of option.
pub data Counts { by_site: List<List<Tally>> }

// Real samples couldn't hold more choices than this at one site, and the model adds the counts up.
pub const max_total = 1 << 56

pub spec fn Counts.fit(self, grammar: Grammar) -> Bool {
  @by_site.size == grammar.sites.size
    and every i, tallies in @by_site { fit_site(tallies, grammar.sites[i]) }
}

pub spec fn fit_site(tallies: [Tally], site: Site) -> Bool {
  (every tally in tallies {
    tally.context < site.contexts and tally.option < site.options
  })
    and (every i in 1..tallies.size { tallies[i - 1].is_before(tallies[i]) })
    and tallies.sum(tally => tally.count) <= max_total
}

fn Tally.is_before(self, other: Tally) -> Bool {
  (@context, @option) < (other.context, other.option)
}

// Whether samples could have given a site these tallies.
pub fn are_possible(tallies: [Tally], site: Site) -> Bool {
  claim result == fit_site(tallies, site)
  claim never panics

  var total = 0
  for i, tally in tallies {
    if tally.context >= site.contexts or tally.option >= site.options { return false }
    if i > 0 and not tallies[i - 1].is_before(tally) { return false }
    if tally.count > max_total - total { return false }
    total += tally.count
  }

  true
}

pub fn Counts.of(grammar: Grammar, samples: [Text]) -> Counts {
  claim result.fit(grammar)

  var seen = List.filled(grammar.sites.size, Map<(Size, Size), Int>())
  for sample in samples {
    var counter = Counter { script: Script.of(grammar, sample, _ => false), seen }
    choices.retell(grammar, sample, edit counter)
    seen = take counter.seen
  }

  by_site = seen.map(sorted_tallies)
  for i, site in grammar.sites {
    if not are_possible(by_site[i], site) { panic("samples gave counts that couldn't be loaded") }
  }

  Counts { by_site }
}

// `seen` has, for each site, how often each context and option has occurred.
type Counter { script: Script, seen: List<Map<(Size, Size), Int>> }

Counter is Answerer {
  spec fn answers(self) -> [Answer] { @script.answers() }
  spec fn settings(self) -> [Setting] { @script.settings() }
  spec fn is_ready(self, grammar: Grammar) -> Bool { @seen.size == grammar.sites.size }

  fn answer(edit self, grammar: Grammar, question: Question) -> Size {
    option = @script.answer(grammar, question)
    if not question.has_one_answer() { @seen[question.site].increment((question.context, option)) }
    option
  }

  fn set_field(edit self, grammar: Grammar, field: Size, text: [u8]) {
    @script.set_field(grammar, field, text)
  }
}

fn sorted_tallies(seen: Map<(Size, Size), Int>) -> List<Tally> {
  var tallies = List<Tally>()
  for (context, option), count in seen {
    if count <= 0 { panic("a choice is only listed once it's been seen") }
    tallies.push(Tally { context, option, count })
  }

  tallies.sort_by(tally => (tally.context, tally.option))
  tallies
}
