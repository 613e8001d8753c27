// A second parser to compare the real one with, which is quick enough for long lines. It doesn't
// search. It works from a form's last part back to its first, and keeps a table of the best way to
// finish the line from each position.

import ../pattern { NumberRange, Pattern, Times }

// For each position in a line, the preferred choices that lead from there to its end, if any do.
type Finishes = List<List<Size>?>

// The line's form and choices.
pub fn table_parse(forms: [Pattern], line: [u8]) -> (Size, List<Size>)? {
  var at_end = no_finishes(line)
  at_end[line.size] = List<Size>()
  for form, pattern in forms {
    if finishes(pattern, line, at_end)[0] is some(choices) { return (form, choices) }
  }

  none
}

// How to finish the line by matching the pattern, and then going on as `after` says.
fn finishes(pattern: Pattern, line: [u8], after: Finishes) -> Finishes {
  var best = no_finishes(line)
  match pattern {
    :text(wording) => offer_word(edit best, line, wording, [], after)
    :names(list) => for i, name in list { offer_word(edit best, line, name, [i], after) }
    :number(range) => offer_numbers(edit best, line, range, after)
    :sequence(parts) => {
      best = after
      for part in reverse parts { best = finishes(part, line, best) }
    }
    :one_of(alternatives) => for i, alternative in alternatives {
      offer_all(edit best, i, finishes(alternative, line, after))
    }
    :repeat(part, times) => best = repeat_finishes(part, times, line, after)
    :field(_, part) | :given(_, part) => best = finishes(part, line, after)
  }

  best
}

// The rounds that may be left out come last, so they're worked out first.
fn repeat_finishes(part: Pattern, times: Times, line: [u8], after: Finishes) -> Finishes {
  var later = no_finishes(line)
  offer_all(edit later, 1, after)
  for _ in times.min..(times.max else Int.max_value()) {
    var best = no_finishes(line)
    offer_all(edit best, 0, finishes(part, line, later))
    offer_all(edit best, 1, after)
    if best == later { break }
    later = best
  }

  for _ in 0..times.min {
    var best = no_finishes(line)
    offer_all(edit best, 0, finishes(part, line, later))
    later = best
  }

  later
}

fn no_finishes(line: [u8]) -> Finishes { List.filled(line.size + 1, none) }

// The first offer that finishes the line is the one that's kept.
fn offer(edit best: List<Size>?, choices: [Size], rest: List<Size>?) {
  if best is none and rest is some(others) { best = choices + others }
}

fn offer_all(edit best: Finishes, choice: Size, after: Finishes) {
  for at, rest in after { offer(edit best[at], [choice], rest) }
}

fn offer_word(edit best: Finishes, line: [u8], word: Str, choices: [Size], after: Finishes) {
  for at in 0..=line.size {
    if line[at..].starts_with(word) { offer(edit best[at], choices, after[at + word.size]) }
  }
}

fn offer_numbers(edit best: Finishes, line: [u8], range: NumberRange, after: Finishes) {
  narrowest = range.width else "{range.low}".size
  widest = range.width else "{range.high}".size
  for width in reverse narrowest..widest + 1 {
    for at in 0..=line.size - width {
      digits = line[at..at + width]
      value = digits.to_u64() else continue
      if not u64(range.low) <= value <= u64(range.high) { continue }
      spelled = digits.map(byte => Size(byte - '0'))
      offer(edit best[at], [Size(width - narrowest)] + spelled, after[at + width])
    }
  }
}
