// How often each choice was made in the samples.

import ./choices { Answer, Answerer, Question, Script, Setting, Transcript }
import ./grammar { FieldId, Grammar, Site }

// A row is the counts of one context at a site, or of one value in one context.
pub type RowId = Size

// The position of a field's text in `Counts.values`.
pub type ValueId = Size

// How many times an option was chosen in a row.
pub data Tally { row_id: RowId, option: Size, count: Int } where count > 0

// Each site's tallies are in order of row, and then of option. `by_site` has every choice, and
// there a row's id is just its context.
//
// The rest is empty unless some site is given a field. `values` has the texts that such fields had,
// in order. `by_value` has each site's choices again, where its field had a value, in the rows that
// `row_of` gives them.
pub data Counts {
  by_site: List<List<Tally>>,
  values: List<List<u8>> = [],
  by_value: List<List<Tally>> = [],
}

// Each value has a row for each of the site's contexts. This is none if no tally could be in it.
pub fn row_of(site: Site, value: ValueId, context: Size) -> RowId? {
  Size.of(i128(value) * site.contexts + context)
}

pub fn value_in(site: Site, row_id: RowId) -> ValueId { row_id / site.contexts }

pub fn context_in(site: Site, row_id: RowId) -> Size { row_id % site.contexts }

// Real samples couldn't hold more choices than this at one site, and the model adds the counts up.
pub const max_total = 1 << 56

pub spec fn Counts.fit(self, grammar: Grammar) -> Bool {
  @by_site.size == grammar.sites.size
    and (every i, tallies in @by_site { fit_site(tallies, grammar.sites[i], 1) })
    and if grammar.has_givens() {
      @by_value.size == grammar.sites.size
    } else {
      @values.is_empty() and @by_value.is_empty()
    }
    and (every i in 1..@values.size { @values[i - 1] < @values[i] })
    and every i, tallies in @by_value {
      fit_site(tallies, grammar.sites[i], @values_at(grammar.sites[i]))
    }
}

// Whether samples could have given these counts.
pub fn Counts.are_possible(self, grammar: Grammar) -> Bool {
  claim result == @fit(grammar)
  claim never panics

  sites = grammar.sites
  if @by_site.size != sites.size { return false }
  for i, tallies in @by_site {
    if not are_possible_at(tallies, sites[i], 1) { return false }
  }

  if not grammar.has_givens() { return @values.is_empty() and @by_value.is_empty() }
  for i in 1..@values.size {
    if not @values[i - 1] < @values[i] { return false }
  }

  if @by_value.size != sites.size { return false }
  for i, tallies in @by_value {
    if not are_possible_at(tallies, sites[i], @values_at(sites[i])) { return false }
  }

  true
}

fn Counts.values_at(self, site: Site) -> Size {
  if site.given is none { 0 } else { @values.size }
}

// The tallies may have `copies` rows for each of the site's contexts.
pub spec fn fit_site(tallies: [Tally], site: Site, copies: Size) -> Bool {
  (every tally in tallies {
    tally.row_id < copies * site.contexts and tally.option < site.options
  })
    and are_in_order(tallies)
    and tallies.sum(tally => tally.count) <= max_total
}

pub spec fn are_in_order(tallies: [Tally]) -> Bool {
  every i in 1..tallies.size { tallies[i - 1].is_before(tallies[i]) }
}

pub fn Tally.is_before(self, other: Tally) -> Bool {
  (@row_id, @option) < (other.row_id, other.option)
}

// Leaves a site only its counts by value in these rows.
pub fn Counts.keep_only(edit self, grammar: Grammar, site: Size, row_ids: Set<RowId>) {
  proved require @fit(grammar), site < @by_value.size
  claim @fit(grammar) and @by_value.size == old @by_value.size

  @by_value[site] =
    in_rows(@by_value[site], row_ids, grammar.sites[site], @values_at(grammar.sites[site]))
}

fn in_rows(tallies: [Tally], row_ids: Set<RowId>, site: Site, copies: Size) -> List<Tally> {
  proved require fit_site(tallies, site, copies)
  claim fit_site(result, site, copies)

  var kept = List<Tally>()
  for done, tally in tallies {
    invariant fit_site(kept, site, copies)
    invariant kept.sum(one => one.count) <= tallies[..done].sum(one => one.count)
    invariant if kept.size > 0 and done < tallies.size {
      kept[kept.size - 1].is_before(tallies[done])
    }

    if row_ids.has(tally.row_id) { kept.push(tally) }
  }

  kept
}

fn are_possible_at(tallies: [Tally], site: Site, copies: Size) -> Bool {
  claim result == fit_site(tallies, site, copies)
  claim never panics

  rows = i128(copies) * site.contexts
  var total = 0
  for i, tally in tallies {
    if tally.row_id >= rows or tally.option >= site.options { return false }
    if i > 0 and not tallies[i - 1].is_before(tally) { return false }
    if tally.count > max_total - total { return false }
    total += tally.count
  }

  true
}

// Each of so many `samples` made `out_of` choices in a row of `Counts.by_value`, and `times` of
// those were of this option.
pub data Vote { row_id: RowId, option: Size, times: Size, out_of: Size, samples: Size }
  where 0 < times <= out_of

// All that the samples chose. `votes` splits each site's counts by value among the samples that
// they came from, in order of row and then of option.
pub data Census { counts: Counts, votes: List<List<Vote>> = [] }

pub spec fn Census.fits(self, grammar: Grammar) -> Bool {
  @counts.fit(grammar) and @votes.size == @counts.by_value.size
}

pub fn Census.of(grammar: Grammar, samples: [Text]) -> Census {
  claim result.fits(grammar)

  var seen = Seen.new(grammar)
  for sample in samples {
    var counter = Counter { script: Script.of(grammar, sample, _ => false), seen }
    choices.retell(grammar, sample, edit counter)
    seen = take counter.seen
    seen.end_sample()
  }

  census = seen.sorted(grammar)
  if not census.counts.are_possible(grammar) {
    panic("samples gave counts that couldn't be loaded")
  }

  census
}

// For each site, `by_site` has how often each context and option has occurred, and `by_value` how
// many samples have cast each ballot. Values get their `ids` as they're met. The sample that's
// being read keeps its choices by value in `unfinished`.
type Seen {
  given_fields: Set<FieldId>,
  ids: Map<List<u8>, Size> = Map(),
  by_site: List<Map<(Size, Size), Int>>,
  by_value: List<Map<Ballot, Int>>,
  unfinished: List<GivenChoice> = [],
}

data GivenChoice { site: Size, id: Size, context: Size, option: Size }

// One sample's part of a `Vote`, before the values have their positions.
data Ballot { id: Size, context: Size, option: Size, times: Size, out_of: Size }
  where 0 < times <= out_of

spec fn Seen.fits(self, grammar: Grammar) -> Bool {
  @by_site.size == grammar.sites.size and @by_value.size == grammar.sites.size
}

fn Seen.new(grammar: Grammar) -> Seen {
  Seen {
    given_fields: Set.of(grammar.sites.filter_map(site => site.given)),
    by_site: List.filled(grammar.sites.size, Map()),
    by_value: List.filled(grammar.sites.size, Map()),
  }
}

fn Seen.end_sample(edit self) {
  claim @by_site.size == old @by_site.size and @by_value.size == old @by_value.size

  @unfinished.sort_by(made => (made.site, made.id, made.context, made.option))
  for row in @unfinished.chunks_by(made => (made.site, made.id, made.context)) {
    for same in row.chunks_by(made => made.option) {
      GivenChoice { site, id, context, option } = same[0]
      edit ballots = @by_value.get(site) else panic("every choice is made at a site")
      ballots.increment(Ballot { id, context, option, times: same.size, out_of: row.size })
    }
  }

  @unfinished.clear()
}

// The values are numbered again, so that the order of the samples makes no difference.
fn Seen.sorted(take self, grammar: Grammar) -> Census {
  proved require @fits(grammar)

  by_site = @by_site.map(seen => sorted_tallies(seen))
  if not grammar.has_givens() { return Census { counts: Counts { by_site } } }

  values = @ids.keys().sorted()
  positions: List<Size> = @ids.map((value, _) => values.partition_point(other => other < value))

  // Each site's ballots are freed once they're sorted, since they can take most of the memory.
  var votes = List<List<Vote>>()
  for site, ballots in take @by_value {
    votes.push(sorted_votes(ballots, positions, grammar.sites[site]))
  }

  by_value = votes.map(cast => tallies_of(cast))
  Census { counts: Counts { by_site, values, by_value }, votes }
}

// `values` has the id of each field's value, so far in this sample.
type Counter { script: Script, seen: Seen, values: Map<FieldId, Size> = Map() }

Counter is Answerer {
  spec fn answers(self) -> [Answer] { @script.answers() }
  spec fn settings(self) -> [Setting] { @script.settings() }
  spec fn is_ready(self, grammar: Grammar) -> Bool { @seen.fits(grammar) }

  fn answer(edit self, grammar: Grammar, question: Question) -> Size {
    option = @script.answer(grammar, question)
    if question.has_one_answer() { return option }

    @seen.by_site[question.site].increment((question.context, option))
    if grammar.sites[question.site].given is some(field) and @values.get(field) is some(id) {
      @seen.unfinished.push(GivenChoice {
        site: question.site,
        id,
        context: question.context,
        option,
      })
    }

    option
  }

  fn set_field(edit self, grammar: Grammar, field: FieldId, text: [u8]) {
    @script.set_field(grammar, field, text)
    if @seen.given_fields.has(field) {
      @values[field] = @seen.ids.get_or_insert(text, @seen.ids.size)
    }
  }
}

fn sorted_tallies(seen: Map<(Size, Size), Int>) -> List<Tally> {
  var tallies = seen.map(((context, option), count) => Tally.of_seen(context, option, count))
  tallies.sort_by(tally => (tally.row_id, tally.option))
  tallies
}

fn sorted_votes(ballots: Map<Ballot, Int>, positions: [Size], site: Site) -> List<Vote> {
  var votes = ballots.map((ballot, samples) => {
    position = positions.get(ballot.id) else panic("every id is that of a value")
    Vote {
      row_id: row_of(site, position, ballot.context)
        else panic("memory couldn't hold so many values"),
      option: ballot.option,
      times: ballot.times,
      out_of: ballot.out_of,
      samples: Size.of(samples) else panic("memory couldn't hold so many samples"),
    }
  })

  votes.sort_by(vote => (vote.row_id, vote.option))
  votes
}

fn tallies_of(votes: [Vote]) -> List<Tally> {
  votes
    .chunks_by(vote => (vote.row_id, vote.option))
    .map(same => Tally.of_seen(same[0].row_id, same[0].option, choices_in(same)))
}

fn Tally.of_seen(row_id: RowId, option: Size, count: Int) -> Tally {
  if count <= 0 { panic("a choice is only listed once it's been seen") }
  Tally { row_id, option, count }
}

fn choices_in(votes: [Vote]) -> Size {
  var total: Size = 0
  for vote in votes {
    total = Size.of(total + i128(vote.times) * vote.samples)
      else panic("memory couldn't hold so many choices")
  }

  total
}
