import random { Rng }

// Each place leads to up to three others, which are from `shortest` to `longest` bytes on.
fn random_hops(edit rng: Rng, places: Size, shortest: Int, longest: Int) -> Hops {
  var rows = List.filled(places, BitSet.new())
  for start in 0..places {
    for _ in 0..rng.between(if rng.chance(0.05) { 0 } else { 1 }, 3) {
      if Size.of(start - rng.between(shortest, longest)) is some(end) { rows[start].add(end) }
    }
  }

  Hops { rows }
}

test "a repeat leads where making its rounds one at a time does" (seed: Int) {
  var rng = random.new(seed)
  places = rng.between(1, 100)
  longest = rng.between(1, 9)
  round = random_hops(edit rng, places, 1, longest)
  after = random_hops(edit rng, places, 0, 70)
  fewest = rng.below(if rng.chance(0.5) { 3 } else { 40 })
  most: Size? = if rng.chance(0.2) { none } else { fewest + rng.below(places) }
  repeated = round.repeated_before(Times { min: fewest, max: most }, after)
  for start in 0..places {
    var reached = BitSet.of([start]), expected = BitSet.new()
    for rounds in 0..=(most else places) {
      if rounds >= fewest { expected.add_all(after.ends_from(reached)) }
      reached = round.ends_from(reached)
    }

    expect repeated.rows[start].list() == expected.list()
  }
}

test "a limit holds even if it's next to the line's length" {
  byte = Hops { rows: [BitSet.new()] + List.filled_by(8, end => BitSet.of([end])) }
  most = each(0..11)
  repeated = byte.repeated_before(Times { min: 0, max: most }, Hops.staying(9))
  expect repeated.rows[8].first_from(0) == max(8 - most, 0)
}

test "a repeat's limits can be far beyond the line's length" {
  byte = Hops { rows: [BitSet.new(), BitSet.of([0]), BitSet.of([1])] }
  huge = 1 << 56
  up_to_huge = byte.repeated_before(Times { min: 1, max: huge }, Hops.staying(3))
  expect up_to_huge.rows.map(row => row.list()) == [[], [0], [0, 1]]
  at_least_huge = byte.repeated_before(Times { min: huge, max: none }, Hops.staying(3))
  expect at_least_huge.rows.all(row => row.is_empty())
}

test "reversed hops lead from each end to its starts" (seed: Int) {
  var rng = random.new(seed)
  hops = random_hops(edit rng, 70, 0, 69)
  reversed = hops.reversed()
  for start in 0..70 {
    for end in 0..70 {
      expect reversed.leads_to_any(end, BitSet.of([start])) == hops.rows[start].has(end)
    }
  }
}
