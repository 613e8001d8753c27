// Which of the counts by value are worth saving.
//
// A model trusts a site's values as far as each choice is predicted by all the others. A sample
// that repeats a choice then vouches for itself, and the counts can't show that. So training tries
// each whole sample against the other samples, and leaves out the rows that would mislead the
// model.

part of model

// Samples seldom agree by chance so well that it saves them this much, which is 16 bits.
const beyond_chance = 16 << log_fraction_bits

pub fn trusted_counts(grammar: Grammar, take census: Census) -> Counts {
  proved require census.fits(grammar)
  claim result.fit(grammar)

  Census { counts: all_counts, votes: all_votes } = take census
  var counts = all_counts
  for i, votes in all_votes {
    invariant counts.fit(grammar) and counts.by_value.size == all_votes.size

    // Without repeats, the model's own test is a fair one.
    if votes.all(((vote, _)) => vote.times == 1) { continue }

    site = SiteCounts.new(grammar.sites[i], counts.by_site[i], counts.by_value[i])
    trials = votes.chunks_by(((vote, _)) => vote.row_id).map(row => site.trial_of(row))
    counts.keep_only(grammar, i, trusted_rows(trials))
  }

  counts
}

// What a row would have saved its samples, if each in turn had been left out of training.
data Trial { row_id: RowId, saving: Int, has_one_sample: Bool }

// A site's rows are judged together, since each may have few samples. But a few values may predict
// well among many that don't, so just those are picked if that saves more, allowing for chance.
fn trusted_rows(trials: [Trial]) -> Set<RowId> {
  proved require trials.size > 0

  together = trials.sum(trial => i128(trial.saving))
  picked = trials.sum(trial => max(i128(trial.saving) - beyond_chance, 0))

  // Nothing tests a row that has one sample. The more there are, the surer the others have to be.
  untested = trials.count(trial => trial.has_one_sample)
  doubt = i128(beyond_chance) * untested / trials.size

  trusted = trials.filter(trial => together > picked + doubt or trial.saving > beyond_chance)
  Set.of(trusted.map(trial => trial.row_id))
}

// A site's counts, weighted as a model would weigh them. The odds that each of these gives are the
// prior odds of the next.
type SiteCounts { overall: WeightedCounts, by_context: WeightedCounts, by_value: WeightedCounts }

fn SiteCounts.new(site: Site, by_context: [Tally], by_value: [Tally]) -> SiteCounts {
  proved require can_be_blended(by_context, site.options), are_in_order(by_context)
  proved require can_be_blended(by_value, site.options), are_in_order(by_value)

  overall = Overall.new(site, by_context)
  SiteCounts {
    overall: WeightedCounts.new(site, overall.totals, overall.even_weight),
    by_context: WeightedCounts.new(site, by_context, overall.weight),
    by_value: weigh_values(site, SiteTables.new(site, by_context, overall), by_value),
  }
}

// The votes are all of one row's. A sample has one say in it, however many choices it made there.
fn SiteCounts.trial_of(self, votes: [(Vote, Int)]) -> Trial {
  proved require votes.size > 0

  (first, _) = votes[0]
  row = @by_value.voted_row(first.row_id)
  var saving = 0
  for (vote, samples) in votes {
    each_sample = i128(@saving_without(vote, row)) * vote.times / vote.out_of
    saving =
      Int.of(saving + each_sample * samples) else panic("memory couldn't hold so many samples")
  }

  Trial { row_id: first.row_id, saving, has_one_sample: row.total() == first.out_of }
}

// What a value's row would save on one of a sample's choices, had that sample not been counted.
fn SiteCounts.saving_without(self, vote: Vote, row: Row) -> Int {
  claim -max_log < result < max_log

  site = @by_value.site
  var usual = @overall.voted_row(0).chance_without(vote, certain / site.options)
  if site.contexts > 1 {
    usual = @by_context.voted_row(context_in(site, vote.row_id)).chance_without(vote, usual)
  }

  with_value = row.chance_without(vote, usual)
  floor = floor_among(site.options)
  scaled_log2(u32(with_value + floor)) - scaled_log2(u32(usual + floor))
}

fn WeightedCounts.voted_row(self, row_id: RowId) -> Row {
  @row(row_id) else panic("every vote's row has counts")
}

fn Row.chance_without(self, vote: Vote, prior: Int) -> Int {
  proved require 0 <= prior <= certain
  claim 0 <= result <= certain

  count = @count_before(vote.option + 1) - @count_before(vote.option) - vote.times
  total = @total() - vote.out_of
  if not 0 <= count <= total { panic("every vote is among the counts") }
  estimate(count, total, prior, @prior_weight)
}
