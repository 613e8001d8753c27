// The odds of a choice that's given a field, once that field has a value.
//
// The value's counts are blended with the odds that the choice would have without `given`. A table
// for each value could take the values times the options in memory, so the model only keeps the
// counts, and makes a table as the choice is coded.

part of model

// A site's `tallies` are as in `Counts.by_value`. Its usual odds count for `prior_weight` samples.
data ValueCounts { contexts: Size, tallies: List<Tally>, prior_weight: Weight }

// The values that a message has given its fields so far, as the model numbers them. One that the
// samples never had is as good as none.
pub type Values { ids: Map<FieldId, Size?> = Map() }

pub spec fn Values.follow(self, model: Model, settings: [Setting]) -> Bool {
  every field: FieldId { @of(field) == model.value_of(field, settings) }
}

// A field's value is from the one of that name that ended last.
pub spec fn Model.value_of(self, field: FieldId, settings: [Setting]) -> Size? {
  decreases settings.size

  last = try settings.last()
  if field == last.field { return @value_ids.get(last.text) }
  @value_of(field, settings[..settings.size - 1])
}

pub fn Values.new() -> Values { Values {} }

pub fn Values.set(edit self, model: Model, field: FieldId, text: [u8]) {
  @ids[field] = model.value_ids.get(text)
}

fn Values.of(self, field: FieldId) -> Size? { try @ids.get(field) }

// The bounds for the value that a question is given, or none if the model's usual ones apply.
pub inline fn Values.bounds(
  self,
  model: Model,
  grammar: Grammar,
  question: Question,
) -> List<u32>? {
  proved require model.covers(grammar), question.fits(grammar)

  // This is all that a grammar without fields pays for them.
  if @ids.is_empty() { return none }
  field = try grammar.sites[question.site].given
  model.bounds_given(question, try @of(field))
}

// What `bounds` would be for a value, or none if the samples never had the value at this question.
pub fn Model.bounds_given(self, question: Question, value: Size) -> List<u32>? {
  proved require @has_options_for(question)
  claim if result is some(bounds) {
    rises(bounds) and bounds.size == question.last - question.first + 2
  }

  claim never panics
  claim terminates

  counts = @by_value[question.site]
  row = row_of(counts.tallies, i128(value) * counts.contexts + question.context)
  if row.is_empty() { return none }

  var bounds = blend_table(row, @sites[question.site].table(question.context), counts.prior_weight)
  bounds.truncate(question.last + 2)
  bounds.remove_range(0, question.first)
  bounds
}

pub spec fn Model.has_options_for(self, question: Question) -> Bool {
  question.site < @sites.size and question.first <= question.last < @sites[question.site].options
}

fn row_of(tallies: [Tally], context: i128) -> [Tally] {
  claim total_of(result) <= total_of(tallies)

  later = tallies[tallies.partition_point(tally => tally.context < context)..]
  later[..later.find_where(tally => tally.context != context) else later.size]
}

// As `blend` and then `SiteTables.add`, but from a table, and with no division for each option.
fn blend_table(row: [Tally], usual: [u32], prior_weight: Weight) -> List<u32> {
  proved require total_of(row) <= max_total, rises(usual), Options.of(usual.size - 1) is not none
  claim rises(result) and result.size == usual.size
  claim never panics

  options = usual.size - 1
  total = total_count(row)
  floor = reserve / options + 1

  // The usual odds share what the row leaves. `scale` has 32 bits after the point.
  left = certain - estimate(total, total, 0, prior_weight)
  scale = (left << 32) / usual[options]

  spec whole = total + prior_weight
  var bounds = List.filled(usual.size, u32(0)), used = 0, counted = 0, learned = 0
  for option, bound in usual {
    invariant bounds.size == usual.size and 0 <= used <= row.size
    invariant counted == total_of(row[..used]) and 0 <= counted <= total
    invariant learned == counted * certain / whole and 0 <= learned <= certain - left
    invariant every i in 0..option {
      bounds[i] < ((usual[option - 1] * scale) >> 32) + learned + option * floor
    }

    invariant every j in 0..option {
      every i in 0..j { bounds[i] < bounds[j] }
    }

    prove 0 <= bound * scale <= usual[options] * scale <= left << 32
    prove if option > 0 { usual[option - 1] * scale <= bound * scale }
    prove 0 <= option * floor <= options * floor <= reserve + options
    bounds[option] = u32(((bound * scale) >> 32) + learned + option * floor)
    if row.get(used) is some(tally) and tally.option == option {
      prove counted + tally.count == total_of(row[..used + 1]) <= total
      proof shares_grow(counted, counted + tally.count, whole)
      proof shares_grow(counted + tally.count, total, whole)
      used += 1
      counted += tally.count
      learned = estimate(counted, total, 0, prior_weight)
    }
  }

  bounds
}

proof fn shares_grow(less: Int, more: Int, whole: Int) {
  require 0 <= less <= more, whole > 0
  claim less * certain / whole <= more * certain / whole
}

// Each halving of the prior weight has to save the samples this much, which is half a bit.
// Otherwise a tie, or two samples that agree by chance, would have every value trusted.
const price_of_trust = 1 << (log_fraction_bits - 1)

fn ValueCounts.new(site: Site, usual: SiteTables, tallies: [Tally]) -> ValueCounts {
  proved require usual.cover(site.options), can_be_blended(tallies, site.options)
  proved require tallies.is_empty() or site.contexts > 0
  claim result.tallies == tallies
  claim never panics

  priors = tallies.map(tally => usual.chance(tally.context % site.contexts, tally.option))
  prior_weight = best_prior_weight(tallies, priors, price_of_trust)
  ValueCounts { contexts: site.contexts, tallies, prior_weight }
}

fn SiteTables.chance(self, context: Size, option: Size) -> Int {
  proved require @cover(@options), option < @options
  claim 0 <= result <= certain
  claim never panics

  bounds = @table(context)
  share = Int(bounds[option + 1] - bounds[option])
  share * certain / bounds[@options]
}

fn SiteTables.table(self, context: Size) -> [u32] {
  proved require @cover(@options)
  claim rises(result) and result.size == @options + 1

  start = @table_at.get(context) else 0
  @bounds[start..start + @options + 1]
}
