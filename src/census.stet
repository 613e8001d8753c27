// Reads the samples, and counts their choices.

import ./choices
import ./counts { Counts, RowId, Tally, ValueId, context_in, row_of, value_in }
import ./grammar { FieldId, Grammar, Site }
import ./replay { Answer, Answerer, Question, Setting }
import ./script { Script, retell }

// One sample's part of a tally by value. The sample made `out_of` choices in the row, and `times`
// of those were of this option.
pub data Vote { row_id: RowId, option: Size, times: Size, out_of: Size } where 0 < times <= out_of

// All that the samples chose. For each site, `votes` has the different votes that make up its
// counts by value, and how many samples cast each. They're in order of row, and then of option.
pub data Census { counts: Counts, votes: List<List<(Vote, Int)>> = [] }

pub spec fn Census.fits(self, grammar: Grammar) -> Bool {
  @counts.fit(grammar) and @votes.size == @counts.by_value.size
}

pub fn Census.of(grammar: Grammar, samples: [Text]) -> Census {
  claim result.fits(grammar)

  var seen = Seen.new(grammar)
  for sample in samples {
    var counter = Counter { script: Script.of(grammar, sample, choices.never_verbatim), seen }
    retell(grammar, sample, edit counter)
    seen = take counter.seen
    seen.end_sample()
  }

  census = seen.sorted(grammar)
  if not census.counts.are_possible(grammar) {
    panic("samples gave counts that couldn't be loaded")
  }

  census
}

// A census that's under way. For each site, `by_site` has how often each row and option has
// occurred, and `votes` how many samples have cast each vote. Values get their `ids` as they're
// met. `in_this_sample` has the site, row and option of each choice by value that isn't in a vote
// yet.
type Seen {
  given_fields: Set<FieldId>,
  ids: Map<List<u8>, ValueId> = Map(),
  by_site: List<Map<(RowId, Size), Int>>,
  votes: List<Map<Vote, Int>>,
  in_this_sample: List<(Size, RowId, Size)> = [],
}

spec fn Seen.fits(self, grammar: Grammar) -> Bool {
  @by_site.size == grammar.sites.size and @votes.size == grammar.sites.size
}

fn Seen.new(grammar: Grammar) -> Seen {
  Seen {
    given_fields: Set.of(grammar.sites.filter_map(site => site.given)),
    by_site: List.filled(grammar.sites.size, Map()),
    votes: List.filled(grammar.sites.size, Map()),
  }
}

// Counts one sample. `values` has each field's value so far.
type Counter { script: Script, seen: Seen, values: Map<FieldId, ValueId> = Map() }

Counter is Answerer {
  spec fn answers(self) -> [Answer] { @script.answers() }
  spec fn settings(self) -> [Setting] { @script.settings() }
  spec fn is_ready(self, grammar: Grammar) -> Bool { @seen.fits(grammar) }

  fn answer(edit self, grammar: Grammar, question: Question) -> Size {
    option = @script.answer(grammar, question)
    if question.has_one_answer() { return option }

    @seen.by_site[question.site].increment((question.context, option))
    site = grammar.sites[question.site]
    if site.given is some(field) and @values.get(field) is some(value) {
      @seen.in_this_sample.push((question.site, seen_row(site, value, question.context), option))
    }

    option
  }

  fn set_field(edit self, grammar: Grammar, field: FieldId, text: [u8]) {
    @script.set_field(grammar, field, text)
    if @seen.given_fields.has(field) {
      @values[field] = @seen.ids.get_or_insert(text, @seen.ids.size)
    }
  }
}

fn Seen.end_sample(edit self) {
  claim @by_site.size == old @by_site.size and @votes.size == old @votes.size

  @in_this_sample.sort()
  for row in @in_this_sample.chunks_by(((site, row_id, _)) => (site, row_id)) {
    for same in row.chunks_by(((_, _, option)) => option) {
      (site, row_id, option) = same[0]
      edit votes = @votes.get(site) else panic("every choice is made at a site")
      votes.increment(Vote { row_id, option, times: same.size, out_of: row.size })
    }
  }

  @in_this_sample.clear()
}

// The values are numbered again, so that the order of the samples makes no difference.
fn Seen.sorted(take self, grammar: Grammar) -> Census {
  proved require @fits(grammar)

  by_site = @by_site.map(seen => sorted_tallies(seen))
  if not grammar.has_givens() { return Census { counts: Counts { by_site } } }

  values = @ids.keys().sorted()
  new_ids: List<ValueId> = @ids.map((value, _) => values.partition_point(other => other < value))

  // Each site's map is freed once it's sorted, since those can take most of the memory.
  var votes = List<List<(Vote, Int)>>()
  for site, cast in take @votes { votes.push(sorted_votes(cast, grammar.sites[site], new_ids)) }

  by_value = votes.map(cast => tallies_of(cast))
  Census { counts: Counts { by_site, values, by_value }, votes }
}

fn sorted_tallies(seen: Map<(RowId, Size), Int>) -> List<Tally> {
  var tallies = seen.map(((row_id, option), count) => seen_tally(row_id, option, count))
  tallies.sort_by(tally => (tally.row_id, tally.option))
  tallies
}

fn sorted_votes(cast: Map<Vote, Int>, site: Site, new_ids: [ValueId]) -> List<(Vote, Int)> {
  var votes = cast.map((vote, samples) => {
    value = new_ids.get(value_in(site, vote.row_id)) else panic("every id is that of a value")
    (Vote { ..vote, row_id: seen_row(site, value, context_in(site, vote.row_id)) }, samples)
  })

  votes.sort_by(((vote, _)) => (vote.row_id, vote.option))
  votes
}

fn tallies_of(votes: [(Vote, Int)]) -> List<Tally> {
  votes.chunks_by(((vote, _)) => (vote.row_id, vote.option)).map(same => {
    (vote, _) = same[0]
    seen_tally(vote.row_id, vote.option, choices_in(same))
  })
}

fn choices_in(votes: [(Vote, Int)]) -> Size {
  var total: Size = 0
  for (vote, samples) in votes {
    total =
      Size.of(total + i128(vote.times) * samples) else panic("memory couldn't hold so many choices")
  }

  total
}

fn seen_row(site: Site, value: ValueId, context: Size) -> RowId {
  row_of(site, value, context) else panic("memory couldn't hold so many values")
}

fn seen_tally(row_id: RowId, option: Size, count: Int) -> Tally {
  if count <= 0 { panic("a choice is only listed once it's been seen") }
  Tally { row_id, option, count }
}
