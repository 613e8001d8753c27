// A slow and obvious parser to compare the real one with.

import ../pattern { Pattern, repeat, sequence }

// One way to read a line up to `end`.
data Reading { end: Size, choices: List<Size> }

fn Reading.then(self, bytes: Size, choices: [Size]) -> Reading {
  Reading { end: @end + bytes, choices: @choices + choices }
}

// The ways in which the pattern can follow `before`, in order of preference. Of those that end at
// the same place only the first is kept, since the others could never be preferred to it.
fn readings(pattern: Pattern, line: [u8], before: Reading) -> List<Reading> {
  rest = line[before.end..]
  var found = List<Reading>()
  match pattern {
    :text(wording) => if rest.starts_with(wording) { found.push(before.then(wording.size, [])) }
    :sequence(parts) => {
      found.push(before)
      for part in parts {
        found = found.flat_map(reading => readings(part, line, reading))
      }
    }
    :one_of(alternatives) => for i, alternative in alternatives {
      found.append(readings(alternative, line, before.then(0, [i])))
    }
    :names(list) => for i, name in list {
      if rest.starts_with(name) { found.push(before.then(name.size, [i])) }
    }
    :repeat(part, times) => {
      if times.max != 0 {
        others = repeat(part, max(times.min - 1, 0), times.max.map(most => most - 1))
        found = readings(sequence([part, others]), line, before.then(0, [0]))
      }

      if times.min == 0 { found.push(before.then(0, [1])) }
    }
    :number(range) => {
      narrowest = range.width else "{range.low}".size
      widest = range.width else "{range.high}".size
      for width in reverse narrowest..min(widest, rest.size) + 1 {
        value = rest[..width].to_u64() else continue
        if not u64(range.low) <= value <= u64(range.high) { continue }
        spelled = rest[..width].map(byte => Size(byte - '0'))
        found.push(before.then(0, [width - narrowest]).then(width, spelled))
      }
    }
    :field(_, part) | :given(_, part) => found = readings(part, line, before)
  }

  var ends = Set<Size>()
  found.filter(reading => ends.add(reading.end))
}

// The line's form and choices.
pub fn plain_parse(forms: [Pattern], line: [u8]) -> (Size, List<Size>)? {
  for form, pattern in forms {
    for reading in readings(pattern, line, Reading { end: 0, choices: [] }) {
      if reading.end == line.size { return (form, reading.choices) }
    }
  }

  none
}
