// Turns counts into the shares that the range coder needs.
//
// A context's counts are blended with the odds of its whole site, and the site's counts with even
// odds. How far to trust the counts is learned too, so that flight numbers are remembered, and
// chance runs in the minutes of a time aren't. It's all in integers, since both ends of a link have
// to get exactly the same shares.

part by_value, trust, weighted

import ./census { Census, Vote }
import ./counts { Counts, RowId, Tally, ValueId, are_in_order, context_in, max_total, row_of }
import ./grammar { FieldId, Grammar, Options, Site, plain_byte_site }
import ./range_coder { Shares, rises }
import ./replay { Question, RecentBytes, Setting }

// Odds are fractions of this.
const certain = 1 << 30

// This much more is spread evenly over a site's options. So however lopsided the samples were, no
// choice costs much over a byte more than if all of its site's options were equally likely.
const reserve = certain / 256

// Each option's part of the reserve, which is never nothing.
fn floor_among(options: Options) -> Int { reserve / options + 1 }

// A site's tables lie end to end in `bounds`, and `table_at` has where each context's begins. The
// one at 0 is for contexts that have none of their own.
data SiteTables { options: Options, bounds: List<u32> = [], table_at: List<Size> = [] }

pub type Model {
  sites: List<SiteTables>,
  value_ids: Map<List<u8>, ValueId>,
  by_value: List<WeightedCounts>,
}
  claim plain_byte_site < @sites.size and @sites[plain_byte_site].cover(256)
  claim every tables in @sites { tables.cover(tables.options) }
  claim @by_value.size == @sites.size

// Every site has a table for every context, which gives each of its options a share.
pub spec fn Model.covers(self, grammar: Grammar) -> Bool {
  @sites.size == grammar.sites.size
    and every i, tables in @sites { tables.cover(grammar.sites[i].options) }
}

spec fn SiteTables.cover(self, options: Int) -> Bool {
  @options == options
    and is_table(@bounds, 0, options)
    and every start in @table_at { is_table(@bounds, start, options) }
}

spec fn is_table(bounds: [u32], start: Int, options: Int) -> Bool {
  0 <= start <= start + options < bounds.size and rises(bounds[start..start + options + 1])
}

pub fn Model.new(grammar: Grammar, counts: Counts) -> Model {
  proved require counts.fit(grammar)
  claim result.covers(grammar)

  // In particular, every bound fits in its 32 bits.
  claim never panics
  claim terminates

  sites = List.filled_by(grammar.sites.size, i => {
    overall = Overall.new(grammar.sites[i], counts.by_site[i])
    SiteTables.new(grammar.sites[i], counts.by_site[i], overall)
  })

  by_value = List.filled_by(sites.size, i => {
    weigh_values(grammar.sites[i], sites[i], counts.by_value.get(i) else [])
  })

  var value_ids = Map<List<u8>, ValueId>()
  for id, value in counts.values { value_ids[value] = id }
  Model { sites, value_ids, by_value }
}

// What `bounds` returns, or nothing for a question that the model doesn't cover.
pub spec fn Model.shares(self, question: Question) -> [u32] {
  opaque

  tables = @sites.get(question.site) else return []
  start = tables.table_at.get(question.context) else 0
  tables.bounds.slice(start + question.first, start + question.last + 2) else []
}

pub proof fn every_answer_has_a_share(model: Model, grammar: Grammar, question: Question) {
  require model.covers(grammar), question.fits(grammar)
  claim rises(model.shares(question))
  claim model.shares(question).size == question.last - question.first + 2
}

// The bounds of the shares of a question's possible answers.
pub inline fn Model.bounds(self, question: Question) -> [u32] {
  proved require rises(@shares(question))
  claim result == @shares(question)
  claim never panics

  tables = @sites[question.site]
  start = tables.table_at.get(question.context) else 0
  tables.bounds[start + question.first..start + question.last + 2]
}

// Whether a plain line is so unlike those in the samples that their odds would make it longer.
pub fn Model.prefers_verbatim(self, line: Str) -> Bool {
  claim never panics

  var cost: i128 = 0, recent = RecentBytes.new()
  for byte in line.bytes {
    bounds = @bounds(recent.next_question())
    cost += scaled_log2(bounds[256]) - scaled_log2(bounds[Int(byte) + 1] - bounds[byte])
    recent.push(byte)
  }

  // Saying that a line is verbatim can itself cost a byte.
  (cost >> log_fraction_bits) > 8 * (line.size + 1)
}

// A site's `odds` whatever the context. They blend its `totals` with even odds, which count for
// `even_weight` samples. Within a context, they count for `weight` samples themselves.
data Overall { totals: List<Tally>, even_weight: Weight, odds: List<Int>, weight: Weight = 1 }

fn Overall.new(site: Site, tallies: [Tally]) -> Overall {
  proved require can_be_blended(tallies, site.options)
  claim result.odds.size == site.options and are_odds(result.odds)
  claim can_be_blended(result.totals, site.options) and are_in_order(result.totals)
  claim never panics

  even = List.filled(site.options, certain / site.options)
  totals = without_contexts(tallies, site.options)
  even_weight = best_prior_weight(totals, totals.map(tally => even[tally.option]))
  odds = blended_odds(totals, even, even_weight)
  if site.contexts == 1 { return Overall { totals, even_weight, odds } }

  weight = best_prior_weight(tallies, tallies.map(tally => odds[tally.option]))
  Overall { totals, even_weight, odds, weight }
}

fn SiteTables.new(site: Site, tallies: [Tally], overall: Overall) -> SiteTables {
  proved require can_be_blended(tallies, site.options)
  proved require overall.odds.size == site.options, are_odds(overall.odds)
  claim result.cover(site.options)
  claim never panics

  var tables = SiteTables { options: site.options }
  tables.add(overall.odds)
  if site.contexts == 1 { return tables }

  for row in rows(tallies) {
    // A context that was seen once says too little to be worth a table.
    if total_count(row) == 1 { continue }
    tables.table_at.grow_to(row[0].row_id, 0)
    tables.table_at.push(tables.bounds.size)
    tables.add(blended_odds(row, overall.odds, overall.weight))
  }

  tables
}

spec fn can_be_blended(tallies: [Tally], options: Int) -> Bool {
  (every tally in tallies { tally.option < options }) and total_of(tallies) <= max_total
}

spec fn total_of(tallies: [Tally]) -> Int { tallies.sum(tally => tally.count) }

// Rounding down may leave odds a little short of certain, but never over it.
spec fn are_odds(odds: [Int]) -> Bool {
  (every chance in odds { chance >= 0 }) and odds.sum() <= certain
}

fn SiteTables.add(edit self, odds: [Int]) {
  proved require are_odds(odds), Options.of(odds.size) is not none
  claim (old @bounds).is_prefix_of(@bounds) and is_table(@bounds, old @bounds.size, odds.size)
  claim never panics

  spec start = @bounds.size
  floor = floor_among(odds.size)
  var bound = 0
  @bounds.push(0)
  for done, chance in odds {
    invariant bound == odds[..done].sum() + done * floor and bound == @bounds[start + done]

    // The floors add up to this at most, which is why `Options` has its limit.
    prove (done + 1) * floor <= odds.size * floor <= reserve + odds.size
    bound += chance + floor
    @bounds.push(u32(bound))
  }
}

fn without_contexts(tallies: [Tally], options: Options) -> List<Tally> {
  proved require can_be_blended(tallies, options)
  claim can_be_blended(result, options) and are_in_order(result)
  claim never panics

  var counts = List.filled(options, 0), totals = List<Tally>()
  for done, tally in tallies {
    invariant counts.size == options and every count in counts { count >= 0 }
    invariant counts.sum() == total_of(tallies[..done])

    counts[tally.option] += tally.count
  }

  for option, count in counts {
    invariant total_of(totals) == counts[..option].sum()

    if count > 0 { totals.push(Tally { row_id: 0, option, count }) }
  }

  totals
}

// The tallies of each row in turn.
fn rows(tallies: [Tally]) -> List<[Tally]> {
  claim result.sum(row => row.size) == tallies.size
  claim every row in result {
    row.size > 0
      and total_of(row) <= total_of(tallies)
      and every tally in row { tallies.has(tally) }
  }

  tallies.chunks_by(tally => tally.row_id)
}

fn total_count(row: [Tally]) -> Int {
  proved require total_of(row) <= max_total
  claim result == total_of(row) and result >= 0 and every tally in row { tally.count <= result }
  claim never panics

  row.sum(tally => tally.count)
}

// The odds in one context, where the `prior` odds count for as much as `prior_weight` samples.
fn blended_odds(row: [Tally], prior: [Int], prior_weight: Weight) -> List<Int> {
  proved require can_be_blended(row, prior.size), are_odds(prior)
  claim result.size == prior.size and are_odds(result)
  claim never panics

  total = total_count(row)
  var odds = prior.map(chance => estimate(0, total, chance, prior_weight))

  // Each chance is at most its `parts` over the `whole`.
  spec whole = total + prior_weight
  spec var parts = prior.map(chance => chance * prior_weight)
  for done, Tally { option, count, .. } in row {
    invariant odds.size == prior.size and parts.size == prior.size
    invariant every i in 0..odds.size {
      0 <= odds[i] and odds[i] * whole <= parts[i] and prior[i] * prior_weight <= parts[i]
    }

    invariant parts.sum() == total_of(row[..done]) * certain + prior.sum() * prior_weight

    odds[option] = estimate(count, total, prior[option], prior_weight)
    spec parts = parts.with_item_at(option, parts[option] + count * certain)
  }

  proof parts_add_up(odds, parts, whole)
  prove odds.sum() * whole <= certain * whole
  odds
}

proof fn parts_add_up(odds: [Int], parts: [Int], whole: Int) {
  require odds.size == parts.size, every i in 0..odds.size { odds[i] * whole <= parts[i] }
  claim odds.sum() * whole <= parts.sum()

  if odds.size > 0 {
    parts_add_up(odds[..odds.size - 1], parts[..odds.size - 1], whole)
  }
}

fn estimate(count: Int, total: Int, prior: Int, prior_weight: Weight) -> Int {
  proved require 0 <= count <= total <= max_total, 0 <= prior <= certain
  claim 0 <= result <= certain
  claim result * (total + prior_weight) <= count * certain + prior * prior_weight
  claim never panics

  Int((i128(count) * certain + prior * prior_weight) / (total + prior_weight))
}

type Weight = Int where 1 <= it <= 1 << 16

// Finds the power of two with which the other samples would have predicted each one best, if each
// halving costs `price`. `priors` has the prior odds of each tally's option.
fn best_prior_weight(tallies: [Tally], priors: [Int], price: u32 = 0) -> Weight {
  proved require total_of(tallies) <= max_total, priors.size == tallies.size
  proved require every prior in priors { 0 <= prior <= certain }
  claim never panics

  var costs = [i128(0); 17], first = 0
  all_rows = rows(tallies)
  for rows_done, row in all_rows {
    invariant first == all_rows[..rows_done].sum(earlier => earlier.size)

    total = total_count(row)
    for done, tally in row {
      spec counted = rows_done * max_total + total_of(row[..done])

      invariant every cost in costs { 0 <= -cost <= counted * max_log }

      prior = priors[first + done]
      for power in 0..costs.size {
        chance = estimate(tally.count - 1, total - 1, prior, 1 << power)
        costs[power] -= i128(tally.count) * scaled_log2(u32(chance + 1))
      }
    }

    first += row.size
  }

  for power in 0..costs.size { costs[power] -= power * price }
  1 << (costs.find_min_by(cost => cost) else never)
}

const log_fraction_bits = 12
const max_log = 32 << log_fraction_bits

// The base-2 logarithm, with `log_fraction_bits` bits after the point.
fn scaled_log2(number: u32) -> Int {
  require number > 0
  claim 0 <= result < max_log
  claim never panics

  // The mantissa is from 1 up to 2, with 31 bits after the point. Each squaring gives another bit.
  var log = u64(number).bit_width() - 1
  var mantissa = u64(number) << (31 - log)
  for done in 0..log_fraction_bits {
    invariant mantissa < 1 << 32 and 0 <= log < 32 << done

    mantissa = (mantissa * mantissa) >> 31
    bit = Int(mantissa >> 32)
    log = 2 * log + bit
    mantissa >>= bit
  }

  log
}
