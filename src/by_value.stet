// The odds of a choice that's given a field, once that field has a value.
//
// The value's counts are blended with the odds that the choice would have without `given`. A table
// for each value could take the values times the options in memory, and making one for each choice
// would be slow on a long list. So the model only keeps the counts, and works out just the bounds
// that the range coder asks for.

part of model

// The values that a message has given its fields so far, as the model numbers them. One that the
// samples never had is as good as none.
pub type Values { ids: Map<FieldId, ValueId?> = Map() }

pub spec fn Values.follow(self, model: Model, settings: [Setting]) -> Bool {
  every field: FieldId { @of(field) == model.value_of(field, settings) }
}

// A field's value is from the one of that name that ended last.
pub spec fn Model.value_of(self, field: FieldId, settings: [Setting]) -> ValueId? {
  decreases settings.size

  last = try settings.last()
  if field == last.field { return @value_ids.get(last.text) }
  @value_of(field, settings[..settings.size - 1])
}

pub fn Values.new() -> Values { Values {} }

pub fn Values.set(edit self, model: Model, field: FieldId, text: [u8]) {
  @ids[field] = model.value_ids.get(text)
}

fn Values.of(self, field: FieldId) -> ValueId? { try @ids.get(field) }

// The shares for the value that a question is given, or none if the model's usual ones apply.
pub inline fn Values.shares_for(
  self,
  model: Model,
  grammar: Grammar,
  question: Question,
) -> ValueShares? {
  from model
  proved require model.covers(grammar), question.fits(grammar)

  // This is all that a grammar without fields pays for them.
  if @ids.is_empty() { return none }
  field = try grammar.sites[question.site].given
  model.value_shares(question, try @of(field))
}

// A question's shares for a value, or none if the samples never had the value at this question.
pub fn Model.value_shares(self, question: Question, value: ValueId) -> ValueShares? {
  proved require @has_options_for(question)
  claim if result is some(shares) {
    rises(shares.bounds()) and shares.bounds().size == question.last - question.first + 2
  }

  claim never panics
  claim terminates

  counts = @by_value[question.site]
  row = try counts.row(try row_of(counts.site, value, question.context))
  shares = ValueShares.new(row, @sites[question.site].table(question.context), question)
  proof shares.rises_throughout()
  shares
}

pub spec fn Model.has_options_for(self, question: Question) -> Bool {
  question.site < @sites.size and question.first <= question.last < @sites[question.site].options
}

// The shares of the options from `first` to `last`, much as `blended_odds` and then
// `SiteTables.add` would make them. The `usual` bounds share what the row leaves, and `scale` takes
// them there. It has 32 bits after the point.
pub type ValueShares { row: Row, usual: [u32], scale: Int, first: Size, last: Size }
  claim rises(@usual) and Options.of(@usual.size - 1) is not none
  claim @first <= @last < @usual.size - 1
  claim 0 <= @scale and @row.leaves_room(@usual[@usual.size - 1] * @scale)

// This calls nothing with a `proved require`, which a program that never codes couldn't prove.
spec fn Row.leaves_room(self, scaled: Int) -> Bool {
  total = (@sums.last() else 0) - (@sums.first() else 0)
  total >= 0 and scaled <= (certain - total * certain / (total + @prior_weight)) * (1 << 32)
}

fn ValueShares.new(row: Row, usual: [u32], question: Question) -> ValueShares {
  proved require rises(usual), Options.of(usual.size - 1) is not none
  proved require question.first <= question.last < usual.size - 1
  claim result.first == question.first and result.last == question.last
  claim never panics

  left = certain - row.learned(row.total())
  scale = (left << 32) / usual[usual.size - 1]
  ValueShares { row, usual, scale, first: question.first, last: question.last }
}

pub ValueShares is Shares {
  spec fn bounds(self) -> [u32] {
    List.filled_by(@last - @first + 2, at => @bound_of(@first + at))
  }

  inline fn symbols(self) -> Size { @last - @first + 1 }
  inline fn bound(self, at: Size) -> u32 { @bound_of(@first + at) }
}

fn ValueShares.bound_of(self, option: Int) -> u32 {
  proved require 0 <= option < @usual.size
  claim never panics
  claim terminates

  earlier = @row.count_before(option)
  floor = floor_among(@usual.size - 1)
  proof @row.learning_grows(earlier, @row.total())
  u32(((@usual[option] * @scale) >> 32) + @row.learned(earlier) + option * floor)
}

proof fn ValueShares.rises_throughout(self) {
  claim rises(@bounds())

  prove every j in @first..@last + 2 {
    every i in @first..j { @bound_of(i) < @bound_of(j) }
  } by {
    @rises_between(i, j)
  }
}

proof fn ValueShares.rises_between(self, lower: Int, higher: Int) {
  require 0 <= lower < higher < @usual.size
  claim @bound_of(lower) < @bound_of(higher)

  @row.learning_grows(@row.count_before(lower), @row.count_before(higher))
}

proof fn Row.learning_grows(self, fewer: Int, more: Int) {
  require 0 <= fewer <= more <= @total()
  claim @learned(fewer) <= @learned(more)
}

// Each halving of the prior weight has to save the samples this much, which is half a bit.
// Otherwise a tie, or two samples that agree by chance, would have every value trusted.
const price_of_trust = 1 << (log_fraction_bits - 1)

// Learns how far to trust a site's counts by value. They're tried against the very shares that
// they'd replace, floors and rounding included, so this needs the `usual` tables.
fn weigh_values(site: Site, usual: SiteTables, tallies: [Tally]) -> WeightedCounts {
  proved require usual.cover(site.options), can_be_blended(tallies, site.options)
  proved require are_in_order(tallies)
  claim never panics

  priors = tallies.map(tally => usual.chance(context_in(site, tally.row_id), tally.option))
  WeightedCounts.new(site, tallies, best_prior_weight(tallies, priors, price_of_trust))
}

fn SiteTables.chance(self, context: Size, option: Size) -> Int {
  proved require @cover(@options), option < @options
  claim 0 <= result <= certain
  claim never panics

  bounds = @table(context)
  share = Int(bounds[option + 1] - bounds[option])
  share * certain / bounds[@options]
}

fn SiteTables.table(self, context: Size) -> [u32] {
  proved require @cover(@options)
  claim rises(result) and result.size == @options + 1

  start = @table_at.get(context) else 0
  @bounds[start..start + @options + 1]
}
