// Turns counts into the shares that the range coder needs.
//
// A context's counts are blended with the odds of its whole site, and the site's counts with even
// odds. How far to trust the counts is learned too, so that flight numbers are remembered, and
// chance runs in the minutes of a time aren't. It's all in integers, since both ends of a link have
// to get exactly the same shares.

import ./choices { Question, RecentBytes }
import ./counts { Counts, Tally }
import ./grammar { Grammar, Site }

// Odds are fractions of this.
const certain = 1 << 30

// This much more is spread evenly over a site's options. So however lopsided the samples were, no
// choice costs much over a byte more than if all of its site's options were equally likely.
const reserve = certain / 256

// A site's tables lie end to end in `bounds`, and `table_at` has where each context's begins. The
// one at 0 is for contexts that have none of their own.
data SiteTables { bounds: List<u32> = [], table_at: List<Size> = [] }

pub type Model { sites: List<SiteTables> }

pub fn Model.new(grammar: Grammar, counts: Counts) -> Model {
  sites = grammar.sites
  Model { sites: List.filled_by(sites.size, i => SiteTables.new(sites[i], counts.by_site[i])) }
}

// The bounds of the shares of a question's possible answers.
pub inline fn Model.bounds(self, question: Question) -> [u32] {
  tables = @sites[question.site]
  start = tables.table_at.get(question.context) else 0
  tables.bounds[start + question.first..start + question.last + 2]
}

// Whether a plain line is so unlike those in the samples that their odds would make it longer.
pub fn Model.prefers_verbatim(self, line: Str) -> Bool {
  var cost = 0, recent = RecentBytes.new()
  for byte in line.bytes {
    bounds = @bounds(recent.next_question())
    cost += scaled_log2(bounds[256]) - scaled_log2(bounds[Int(byte) + 1] - bounds[byte])
    recent.push(byte)
  }

  // Saying that a line is verbatim can itself cost a byte.
  (cost >> log_fraction_bits) > 8 * (line.size + 1)
}

fn SiteTables.new(site: Site, tallies: [Tally]) -> SiteTables {
  even = List.filled(site.options, certain / site.options)
  totals = without_contexts(tallies, site.options)
  overall = blend(totals, even, best_prior_weight(totals, even))

  var tables = SiteTables {}
  tables.add(overall)
  if site.contexts == 1 { return tables }

  prior_weight = best_prior_weight(tallies, overall)
  for row in tallies.chunks_by(tally => tally.context) {
    // A context that was seen once says too little to be worth a table.
    if total_count(row) == 1 { continue }
    tables.table_at.grow_to(row[0].context, 0)
    tables.table_at.push(tables.bounds.size)
    tables.add(blend(row, overall, prior_weight))
  }

  tables
}

fn SiteTables.add(edit self, odds: [Int]) {
  floor = reserve / odds.size + 1
  var bound = 0
  @bounds.push(0)
  for chance in odds {
    bound += chance + floor
    @bounds.push(u32(bound))
  }
}

fn without_contexts(tallies: [Tally], options: Size) -> List<Tally> {
  var counts = List.filled(options, 0), totals = List<Tally>()
  for tally in tallies { counts[tally.option] += tally.count }
  for option, count in counts {
    if count > 0 { totals.push(Tally { context: 0, option, count }) }
  }

  totals
}

fn total_count(row: [Tally]) -> Int { row.sum(tally => tally.count) }

// The odds in one context, where the `prior` odds count for as much as `prior_weight` samples.
fn blend(row: [Tally], prior: [Int], prior_weight: Int) -> List<Int> {
  total = total_count(row)
  var odds = prior.map(chance => estimate(0, total, chance, prior_weight))
  for Tally { option, count, .. } in row {
    odds[option] = estimate(count, total, prior[option], prior_weight)
  }

  odds
}

fn estimate(count: Int, total: Int, prior: Int, prior_weight: Int) -> Int {
  Int((i128(count) * certain + prior * prior_weight) / (total + prior_weight))
}

// Finds the power of two with which the other samples would have predicted each one best.
fn best_prior_weight(tallies: [Tally], prior: [Int]) -> Int {
  var costs = [i128(0); 17]
  for row in tallies.chunks_by(tally => tally.context) {
    total = total_count(row)
    for Tally { option, count, .. } in row {
      for power in 0..costs.size {
        chance = estimate(count - 1, total - 1, prior[option], 1 << power)
        costs[power] -= i128(count) * scaled_log2(u32(chance + 1))
      }
    }
  }

  1 << (costs.find_min_by(cost => cost) else panic("there are always weights to try"))
}

const log_fraction_bits = 12

// The base-2 logarithm, with `log_fraction_bits` bits after the point.
fn scaled_log2(number: u32) -> Int {
  require number > 0

  // The mantissa is from 1 up to 2, with 31 bits after the point. Each squaring gives another bit.
  var log = u64(number).bit_width() - 1
  var mantissa = u64(number) << (31 - log)
  for _ in 0..log_fraction_bits {
    mantissa = (mantissa * mantissa) >> 31
    bit = Int(mantissa >> 32)
    log = 2 * log + bit
    mantissa >>= bit
  }

  log
}
