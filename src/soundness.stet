// What's true of every compiled grammar, so that a walk through its nodes stays in bounds and ends.

part of grammar

// Where a node stands among the repeats. `depth` is how many are open there. With `must_write`, at
// least one byte comes between the node and the end of the innermost one's round. `open_fields` is
// how many fields have started before the node, and not yet ended.
pub spec data Nesting { depth: Int = 0, must_write: Bool = false, open_fields: Int = 0 }

pub spec fn Nesting.is_outermost(self) -> Bool { @depth == 0 and @open_fields == 0 }

// A node only leads to earlier ones, except where a repeat starts a round, which can't be empty.
pub spec fn is_sound(node: Node, at: Int, nesting: [Nesting], sites: [Site]) -> Bool {
  if not 0 <= at < nesting.size { return false }
  here = nesting[at]
  0 <= here.depth <= at and here.open_fields >= 0 and match node {
    :end_of_line => true
    :wording(wording) => wording.text.size > 0 and leads_to(nesting, at, wording.next, true)
    :branch(branch) => {
      has_site(sites, branch.site, branch.targets.size, 1)
        and every target in branch.targets { leads_to(nesting, at, target, false) }
    }
    :names(names) => {
      has_site(sites, names.site, names.list.size, 1)
        and are_positions(names.positions, names.list)
        and leads_to(nesting, at, names.next, every name in names.list { name.size > 0 })
    }
    :number(number) => number.is_sound(sites) and leads_to(nesting, at, number.next, true)
    :start_repeat(start) => {
      start.next < at
        and nesting[start.next].depth == here.depth + 1
        and nesting[start.next].open_fields == here.open_fields
    }
    :repeat(repeat) => {
      has_site(sites, repeat.site, 2, round_contexts)
        and (repeat.times.max else repeat.times.min) >= repeat.times.min
        and not here.must_write
        and repeat.body < nesting.size
        and nesting[repeat.body] == Nesting { ..here, must_write: true }
        and repeat.next < at
        and nesting[repeat.next].depth == here.depth - 1
        and nesting[repeat.next].open_fields == here.open_fields
    }
    :start_field(start) => {
      start.next < at
        and nesting[start.next] == Nesting { ..here, open_fields: here.open_fields + 1 }
    }
    :end_field(end) => {
      end.next < at
        and here.open_fields > 0
        and nesting[end.next] == Nesting { ..here, open_fields: here.open_fields - 1 }
    }
  }
}

pub spec fn leads_to(nesting: [Nesting], at: Int, next: Int, writes: Bool) -> Bool {
  0 <= next < at < nesting.size
    and nesting[next].depth == nesting[at].depth
    and nesting[next].open_fields == nesting[at].open_fields
    and (writes or nesting[next].must_write or not nesting[at].must_write)
}

// A repeat's start leads to that repeat.
pub spec fn starts_its_repeat(
  node: Node,
  here: Nesting,
  nodes: [Node],
  nesting: [Nesting],
) -> Bool {
  :start_repeat(start) = node else return true
  if start.next >= nodes.size { return false }
  :repeat(repeat) = nodes[start.next] else return false
  repeat.times == start.times
    and repeat.next < nesting.size
    and (repeat.times.min > 0 or nesting[repeat.next].must_write or not here.must_write)
}

pub spec fn has_its_name(node: Node, field_names: [Text]) -> Bool {
  node is not :end_field(end) or end.field < field_names.size
}

pub spec fn are_positions(positions: Map<List<u8>, Size>, list: [Text]) -> Bool {
  every word, position in positions { position < list.size and list[position].bytes == word }
}

pub spec fn has_site(sites: [Site], site: Int, options: Int, contexts: Int) -> Bool {
  0 <= site < sites.size and sites[site].options == options and sites[site].contexts == contexts
}

pub spec fn has_message_sites(sites: [Site], forms: Int) -> Bool {
  kinds = sites.first()?.options else 0
  kinds >= first_form + forms
    and has_site(sites, kind_site, kinds, kinds)
    and has_site(sites, ending_site, 3, 3 * kinds)
    and has_site(sites, is_verbatim_site, 2, 1)
    and has_site(sites, verbatim_byte_site, 256, 1)
    and has_site(sites, plain_byte_site, 256, 65_536)
}

pub spec fn Number.is_sound(self, sites: [Site]) -> Bool {
  has_site(sites, @site, @digits_by_width.size, 1)
    and @min_width > 0
    and every digits in @digits_by_width {
      can_be_spelled(digits) and has_digit_sites(sites, digits)
    }
}

// However a number has begun, some next digit keeps it in its range.
pub spec fn can_be_spelled(digits: [Digit]) -> Bool {
  digits.size > 0
    and digits[0].low <= 9
    and (every digit in digits { 0 <= digit.low <= digit.high })
    and every i in 1..digits.size {
      digits[i - 1].low == digits[i].low / 10 and digits[i - 1].high == digits[i].high / 10
    }
}

pub spec fn has_digit_sites(sites: [Site], digits: [Digit]) -> Bool {
  every digit in digits { has_site(sites, digit.site, 10, digit_contexts) }
}

// Compiling only adds to a grammar.
spec fn Grammar.extends(self, earlier: Grammar) -> Bool {
  earlier.nodes.is_prefix_of(@nodes)
    and earlier.nesting.is_prefix_of(@nesting)
    and earlier.sites.is_prefix_of(@sites)
    and @forms == earlier.forms
    and @field_names == earlier.field_names
}

// The nodes of a pattern run from `start` to `next`.
spec fn Grammar.spans(self, start: Int, next: Int, may_be_empty: Bool) -> Bool {
  0 <= start < @nesting.size
    and 0 <= next < @nesting.size
    and @nesting[start] == @nesting[next].before(may_be_empty)
}

spec fn Nesting.before(self, may_be_empty: Bool) -> Nesting {
  Nesting { ..self, must_write: @must_write or not may_be_empty }
}

spec fn matches_empty(pattern: Pattern) -> Bool {
  match pattern {
    :text(text) => text.size == 0
    :sequence(parts) => every part in parts { matches_empty(part) }
    :one_of(alternatives) => any alternative in alternatives { matches_empty(alternative) }
    :repeat(part, times) => times.min == 0 or matches_empty(part)
    :number(_) => false
    :names(list) => any name in list { name.size == 0 }
    :field(_, part) | :given(_, part) => matches_empty(part)
  }
}
