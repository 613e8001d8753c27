// Puts fields into grammars at random, and takes them out again.

import random { Rng }
import ../pattern { Pattern, field, one_of, sequence }

const field_names: List<Text> = ["x", "y", "z"]

pub fn with_marks(edit rng: Rng, forms: [Pattern]) -> List<Pattern> {
  forms.map(form => marked(edit rng, form))
}

fn marked(edit rng: Rng, pattern: Pattern) -> Pattern {
  var wrapped: Pattern = match pattern {
    :sequence(parts) => sequence(parts.map(part => marked(edit rng, part)))
    :one_of(parts) => one_of(parts.map(part => marked(edit rng, part)))
    :repeat(part, times) => :repeat(marked(edit rng, part), times)
    else => pattern
  }

  while rng.chance(0.4) {
    name = field_names[rng.below(field_names.size)]
    wrapped = field(name, wrapped)
  }

  wrapped
}

pub fn unmarked(pattern: Pattern) -> Pattern {
  match pattern {
    :text(_) | :number(_) | :names(_) => pattern
    :sequence(parts) => sequence(parts.map(unmarked))
    :one_of(parts) => one_of(parts.map(unmarked))
    :repeat(part, times) => :repeat(unmarked(part), times)
    :field(_, part) => unmarked(part)
  }
}
