// How often each choice was made in the samples.

import ./choices { Answer, Answerer, Question, Script, Setting, Transcript }
import ./grammar { FieldId, Grammar, Site }

// How many times an option was chosen in a context.
pub data Tally { context: Size, option: Size, count: Int } where count > 0

// Each site's tallies are in order of context, and then of option. `by_site` has every choice.
//
// The rest is empty unless some site is given a field. `values` has the texts that such fields had,
// in order. `by_value` has each site's choices again, where its field had a value. There each value
// has contexts of its own, which start at the value's position times the site's `contexts`.
pub data Counts {
  by_site: List<List<Tally>>,
  values: List<List<u8>> = [],
  by_value: List<List<Tally>> = [],
}

// Real samples couldn't hold more choices than this at one site, and the model adds the counts up.
pub const max_total = 1 << 56

pub spec fn Counts.fit(self, grammar: Grammar) -> Bool {
  @by_site.size == grammar.sites.size
    and (every i, tallies in @by_site { fit_site(tallies, grammar.sites[i], 1) })
    and if grammar.has_givens() {
      @by_value.size == grammar.sites.size
    } else {
      @values.is_empty() and @by_value.is_empty()
    }
    and (every i in 1..@values.size { @values[i - 1] < @values[i] })
    and every i, tallies in @by_value {
      fit_site(tallies, grammar.sites[i], @values_at(grammar.sites[i]))
    }
}

// Whether samples could have given these counts.
pub fn Counts.are_possible(self, grammar: Grammar) -> Bool {
  claim result == @fit(grammar)
  claim never panics

  sites = grammar.sites
  if @by_site.size != sites.size { return false }
  for i, tallies in @by_site {
    if not are_possible_at(tallies, sites[i], 1) { return false }
  }

  if not grammar.has_givens() { return @values.is_empty() and @by_value.is_empty() }
  for i in 1..@values.size {
    if not @values[i - 1] < @values[i] { return false }
  }

  if @by_value.size != sites.size { return false }
  for i, tallies in @by_value {
    if not are_possible_at(tallies, sites[i], @values_at(sites[i])) { return false }
  }

  true
}

fn Counts.values_at(self, site: Site) -> Size {
  if site.given is none { 0 } else { @values.size }
}

// The tallies may use `copies` sets of the site's contexts.
pub spec fn fit_site(tallies: [Tally], site: Site, copies: Size) -> Bool {
  (every tally in tallies {
    tally.context < copies * site.contexts and tally.option < site.options
  })
    and (every i in 1..tallies.size { tallies[i - 1].is_before(tallies[i]) })
    and tallies.sum(tally => tally.count) <= max_total
}

fn Tally.is_before(self, other: Tally) -> Bool {
  (@context, @option) < (other.context, other.option)
}

fn are_possible_at(tallies: [Tally], site: Site, copies: Size) -> Bool {
  claim result == fit_site(tallies, site, copies)
  claim never panics

  contexts = i128(copies) * site.contexts
  var total = 0
  for i, tally in tallies {
    if tally.context >= contexts or tally.option >= site.options { return false }
    if i > 0 and not tallies[i - 1].is_before(tally) { return false }
    if tally.count > max_total - total { return false }
    total += tally.count
  }

  true
}

pub fn Counts.of(grammar: Grammar, samples: [Text]) -> Counts {
  claim result.fit(grammar)

  var seen = Seen.new(grammar)
  for sample in samples {
    var counter = Counter { script: Script.of(grammar, sample, _ => false), seen }
    choices.retell(grammar, sample, edit counter)
    seen = take counter.seen
  }

  counts = seen.sorted(grammar)
  if not counts.are_possible(grammar) { panic("samples gave counts that couldn't be loaded") }
  counts
}

// For each site, `by_site` has how often each context and option has occurred, and `by_value` how
// often each value, context and option has. Values get their `ids` as they're met.
type Seen {
  given_fields: Set<FieldId>,
  ids: Map<List<u8>, Size> = Map(),
  by_site: List<Map<(Size, Size), Int>>,
  by_value: List<Map<(Size, Size, Size), Int>>,
}

spec fn Seen.fits(self, grammar: Grammar) -> Bool {
  @by_site.size == grammar.sites.size and @by_value.size == grammar.sites.size
}

fn Seen.new(grammar: Grammar) -> Seen {
  Seen {
    given_fields: Set.of(grammar.sites.filter_map(site => site.given)),
    by_site: List.filled(grammar.sites.size, Map()),
    by_value: List.filled(grammar.sites.size, Map()),
  }
}

// The values are numbered again, so that the order of the samples makes no difference.
fn Seen.sorted(self, grammar: Grammar) -> Counts {
  proved require @fits(grammar)

  by_site = @by_site.map(seen => sorted_tallies(seen, key => key))
  if not grammar.has_givens() { return Counts { by_site } }

  values = @ids.keys().sorted()
  positions = @ids.map((value, _) => values.partition_point(other => other < value))
  by_value = List.filled_by(grammar.sites.size, site => {
    sorted_tallies(@by_value[site], ((id, context, option)) => {
      position = positions.get(id) else panic("every id is that of a value")
      own_context = Size.of(i128(position) * grammar.sites[site].contexts + context)
      (own_context else panic("memory couldn't hold so many values"), option)
    })
  })

  Counts { by_site, values, by_value }
}

// `values` has the id of each field's value, so far in this sample.
type Counter { script: Script, seen: Seen, values: Map<FieldId, Size> = Map() }

Counter is Answerer {
  spec fn answers(self) -> [Answer] { @script.answers() }
  spec fn settings(self) -> [Setting] { @script.settings() }
  spec fn is_ready(self, grammar: Grammar) -> Bool { @seen.fits(grammar) }

  fn answer(edit self, grammar: Grammar, question: Question) -> Size {
    option = @script.answer(grammar, question)
    if question.has_one_answer() { return option }

    @seen.by_site[question.site].increment((question.context, option))
    if grammar.sites[question.site].given is some(field) and @values.get(field) is some(id) {
      @seen.by_value[question.site].increment((id, question.context, option))
    }

    option
  }

  fn set_field(edit self, grammar: Grammar, field: FieldId, text: [u8]) {
    @script.set_field(grammar, field, text)
    if @seen.given_fields.has(field) {
      @values[field] = @seen.ids.get_or_insert(text, @seen.ids.size)
    }
  }
}

fn sorted_tallies<K: Key + Plain>(
  seen: Map<K, Int>,
  context_and_option: fn(K) -> (Size, Size),
) -> List<Tally> {
  var tallies = List<Tally>()
  for key, count in seen {
    if count <= 0 { panic("a choice is only listed once it's been seen") }
    (context, option) = context_and_option(key)
    tallies.push(Tally { context, option, count })
  }

  tallies.sort_by(tally => (tally.context, tally.option))
  tallies
}
