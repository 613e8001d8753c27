// Counts that are looked up a row at a time, and blended with some prior odds.

part of model

// `sums` has the total of the tallies before each one, and then of them all. In each row, the prior
// odds count for `prior_weight` samples.
type WeightedCounts { site: Site, tallies: List<Tally>, sums: List<Size>, prior_weight: Weight }
  claim can_be_searched(@tallies, @sums)

// One row's part of a `WeightedCounts`.
type Row { tallies: [Tally], sums: [Size], prior_weight: Weight }
  claim can_be_searched(@tallies, @sums)
  claim every tally in @tallies { tally.row_id == @tallies[0].row_id }

spec fn can_be_searched(tallies: [Tally], sums: [Size]) -> Bool {
  sums.size == tallies.size + 1
    and (every j in 0..sums.size {
      every i in 0..j { sums[i] <= sums[j] }
    })
    and every j in 0..tallies.size {
      every i in 0..j { tallies[i].is_before(tallies[j]) }
    }
}

fn WeightedCounts.new(site: Site, tallies: [Tally], prior_weight: Weight) -> WeightedCounts {
  proved require total_of(tallies) <= max_total, are_in_order(tallies)
  claim result.tallies == tallies
  claim never panics

  var sums: List<Size> = [0]
  for done, tally in tallies {
    invariant can_be_searched(tallies[..done], sums) and sums[done] == total_of(tallies[..done])

    sums.push(sums[done] + tally.count)
  }

  WeightedCounts { site, tallies, sums, prior_weight }
}

// This is none if the samples made no choice in that row.
fn WeightedCounts.row(self, row_id: RowId) -> Row? {
  claim never panics

  start = @tallies.partition_point(tally => tally.row_id < row_id)

  // A row has at most one tally for each option.
  nearby = @tallies[start..].first_items(@site.options)
  end = start + nearby.partition_point(tally => tally.row_id <= row_id)
  if end == start { return none }
  Row { tallies: @tallies[start..end], sums: @sums[start..end + 1], prior_weight: @prior_weight }
}

fn Row.total(self) -> Int { @sums[@tallies.size] - @sums[0] }

// How many of the row's choices were of earlier options than this.
fn Row.count_before(self, option: Int) -> Int {
  claim 0 <= result <= @total()
  claim never panics

  @sums[@tallies.partition_point(tally => tally.option < option)] - @sums[0]
}

// The odds that so many of the row's choices earn, apart from any prior odds.
fn Row.learned(self, count: Int) -> Int {
  proved require 0 <= count <= @total()
  claim 0 <= result <= certain
  claim never panics

  estimate(count, @total(), 0, @prior_weight)
}
