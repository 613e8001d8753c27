// Tables of the stretches of a line that a part of a grammar can match, and how they combine.
//
// A place in a line is the number of bytes after it. Matching then only leads to lower places,
// which keeps the sets short.

import bitset { BitSet }
import ../pattern { Times }

// For each place, the places that it leads to. Those beyond the last row lead nowhere.
pub data Hops { rows: List<BitSet> = [] }

// Each place leads only to itself.
pub fn Hops.staying(places: Size) -> Hops {
  Hops { rows: List.filled_by(places, place => BitSet.of([place])) }
}

// Adds the places that `start` leads to.
pub fn Hops.add_ends(self, start: Int, edit ends: BitSet) {
  if @rows.get(start) is some(row) { ends.add_all(row) }
}

pub fn Hops.leads_to_any(self, start: Size, ends: BitSet) -> Bool {
  @rows.get(start) is some(row) and row.has_any(ends)
}

// The places that any of the starts leads to, leaving out the starts above `highest`.
pub fn Hops.ends_from(self, starts: BitSet, highest: Int = Int.max_value()) -> BitSet {
  var ends = BitSet.new()
  for start in starts.iter() {
    if start > highest { break }
    @add_ends(start, edit ends)
  }

  ends
}

// Each hop leads from its end to its start.
pub fn Hops.reversed(self) -> Hops {
  var rows = List.filled(@rows.size, BitSet.new())
  for start, ends in @rows {
    for end in ends.iter() {
      if edit rows.get(end) is some(starts) { starts.add(start) }
    }
  }

  Hops { rows }
}

// As many of these hops as `times` allows, and then one of `after`. Each of these has to take a
// byte or more.
pub fn Hops.repeated_before(self, times: Times, take after: Hops) -> Hops {
  optional = if times.max is some(most) and most < @rows.size {
    @or_staying().exactly_before(max(most - times.min, 0), after)
  } else {
    @any_number_before(after)
  }

  @exactly_before(times.min, optional)
}

fn Hops.before(self, after: Hops) -> Hops { Hops { rows: @rows.map(row => after.ends_from(row)) } }

fn Hops.or_staying(self) -> Hops {
  var rows = copy @rows
  for place in 0..rows.size { rows[place].add(place) }
  Hops { rows }
}

// Doubling makes the work grow only with the logarithm of the count.
fn Hops.exactly_before(self, count: Size, take after: Hops) -> Hops {
  var total = after, doubled = copy self, left = count
  while left > 1 {
    decreases left

    if left % 2 == 1 { total = doubled.before(total) }
    twice = doubled.before(doubled)

    // If two of these hops lead where one does, then so do any more.
    left = if twice.rows == doubled.rows { 1 } else { left / 2 }
    doubled = twice
  }

  if left == 1 { doubled.before(total) } else { total }
}

// A hop leads to a lower place, whose row is already finished.
fn Hops.any_number_before(self, after: Hops) -> Hops {
  var total = Hops {}
  for start, row in @rows {
    var ends = total.ends_from(row)
    after.add_ends(start, edit ends)
    total.rows.push(ends)
  }

  total
}
