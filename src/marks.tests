// Puts `field` and `given` into grammars at random, and takes them out again.

import random { Rng }
import ../pattern { Pattern, field, given, one_of, sequence }

const field_names: List<Text> = ["x", "y", "z"]

pub fn with_fields(edit rng: Rng, forms: [Pattern]) -> List<Pattern> {
  var marker = Marker { share_of_givens: 0.0 }
  forms.map(form => marker.mark(edit rng, form))
}

pub fn with_marks(edit rng: Rng, forms: [Pattern]) -> List<Pattern> {
  var marker = Marker { share_of_givens: 0.5 }
  forms.map(form => marker.mark(edit rng, form))
}

// `used` has the names of the fields so far.
type Marker { share_of_givens: F64, used: List<Text> = [] }

fn Marker.mark(edit self, edit rng: Rng, pattern: Pattern) -> Pattern {
  var wrapped: Pattern = match pattern {
    :sequence(parts) => sequence(parts.map(part => @mark(edit rng, part)))
    :one_of(parts) => one_of(parts.map(part => @mark(edit rng, part)))
    :repeat(part, times) => :repeat(@mark(edit rng, part), times)
    else => pattern
  }

  while rng.chance(0.4) {
    if not @used.is_empty() and rng.chance(@share_of_givens) {
      wrapped = given(@used[rng.below(@used.size)], wrapped)
    } else {
      name = field_names[rng.below(field_names.size)]
      @used.push(name)
      wrapped = field(name, wrapped)
    }
  }

  wrapped
}

pub fn unmarked(pattern: Pattern) -> Pattern {
  match pattern {
    :text(_) | :number(_) | :names(_) => pattern
    :sequence(parts) => sequence(parts.map(unmarked))
    :one_of(parts) => one_of(parts.map(unmarked))
    :repeat(part, times) => :repeat(unmarked(part), times)
    :field(_, part) | :given(_, part) => unmarked(part)
  }
}
