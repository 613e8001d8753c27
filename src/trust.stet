// Which of the counts by value are worth saving.
//
// A model trusts a site's values as far as each choice is predicted by all the others. A sample
// that repeats a choice then vouches for itself, and the counts can't show that. So training tries
// each whole sample against the other samples, and leaves out the rows that would mislead the
// model.

part of model

// Samples seldom agree by chance so well that it saves them this much, which is 16 bits.
const beyond_chance = 16 << log_fraction_bits

pub fn trusted_counts(grammar: Grammar, take census: Census) -> Counts {
  proved require census.fits(grammar)
  claim result.fit(grammar)

  Census { counts: all_counts, votes: all_votes } = take census
  var counts = all_counts
  for i, votes in all_votes {
    invariant counts.fit(grammar) and counts.by_value.size == all_votes.size

    // Without repeats, the model's own test is a fair one.
    if votes.all(((vote, _)) => vote.times == 1) { continue }

    odds = SiteOdds.new(grammar.sites[i], counts.by_site[i], counts.by_value[i])
    trials = votes.chunks_by(((vote, _)) => vote.row_id).map(row => odds.trial_of(row))
    counts.keep_only(grammar, i, trusted_rows(trials))
  }

  counts
}

// What a row would have saved its samples, if each in turn had been left out of training.
data Trial { row_id: RowId, saving: Int, has_one_sample: Bool }

// A site's rows are judged together, since each may have few samples. But a few values may predict
// well among many that don't, so just those are picked if that saves more, allowing for chance.
fn trusted_rows(trials: [Trial]) -> Set<RowId> {
  proved require trials.size > 0

  together = trials.sum(trial => i128(trial.saving))
  picked = trials.sum(trial => max(i128(trial.saving) - beyond_chance, 0))

  // Nothing tests a row that has one sample. The more there are, the surer the others have to be.
  untested = trials.count(trial => trial.has_one_sample)
  doubt = i128(beyond_chance) * untested / trials.size

  trusted = trials.filter(trial => together > picked + doubt or trial.saving > beyond_chance)
  Set.of(trusted.map(trial => trial.row_id))
}

// The counts that a model would blend at a site. Each layer's odds are the prior ones of the next.
type SiteOdds { site: Site, overall: Layer, by_context: Layer, by_value: Layer }

fn SiteOdds.new(site: Site, by_site: [Tally], by_value: [Tally]) -> SiteOdds {
  proved require can_be_blended(by_site, site.options), can_be_blended(by_value, site.options)
  proved require are_in_order(by_value)

  usual = SiteTables.new(site, by_site)
  SiteOdds {
    site,
    overall: Layer.new(without_contexts(by_site, site.options), usual.even_weight),
    by_context: Layer.new(by_site, usual.overall_weight),
    by_value: Layer.new(by_value, ValueCounts.new(site, usual, by_value).prior_weight),
  }
}

// A sample has one say in a row, however many choices it made there.
fn SiteOdds.trial_of(self, row: [(Vote, Int)]) -> Trial {
  proved require row.size > 0

  var saving = 0
  for (vote, samples) in row {
    each_sample = i128(@saving_without(vote)) * vote.times / vote.out_of
    saving =
      Int.of(saving + each_sample * samples) else panic("memory couldn't hold so many samples")
  }

  Vote { row_id, out_of, .. } = row[0].0
  Trial { row_id, saving, has_one_sample: @by_value.totals.get(row_id) == out_of }
}

// What the value would save on one of a sample's choices, had that sample not been counted.
fn SiteOdds.saving_without(self, vote: Vote) -> Int {
  claim -max_log < result < max_log

  var usual = @overall.chance_without(vote, 0, certain / @site.options)
  if @site.contexts > 1 {
    usual = @by_context.chance_without(vote, context_in(@site, vote.row_id), usual)
  }

  given = @by_value.chance_without(vote, vote.row_id, usual)
  floor = floor_among(@site.options)
  scaled_log2(u32(given + floor)) - scaled_log2(u32(usual + floor))
}

// `counts` are by row and option, and `totals` by row.
type Layer { counts: Map<(Size, Size), Size>, totals: Map<Size, Size>, prior_weight: Weight }

fn Layer.new(tallies: [Tally], prior_weight: Weight) -> Layer {
  proved require total_of(tallies) <= max_total

  Layer {
    counts: Map.of(tallies, tally => ((tally.row_id, tally.option), Size(tally.count))),
    totals: Map.of(rows(tallies), row => (row[0].row_id, Size(total_count(row)))),
    prior_weight,
  }
}

fn Layer.chance_without(self, vote: Vote, row_id: RowId, prior: Int) -> Int {
  proved require 0 <= prior <= certain
  claim 0 <= result <= certain

  count = (@counts.get((row_id, vote.option)) else 0) - vote.times
  total = (@totals.get(row_id) else 0) - vote.out_of
  if not 0 <= count <= total { panic("every vote is among the counts") }
  estimate(count, total, prior, @prior_weight)
}
