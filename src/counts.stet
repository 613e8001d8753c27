// How often each choice was made in the samples, and which such counts are possible.

import ./grammar { Grammar, Site }

// A row is the counts of one context at a site, or of one value in one context.
pub type RowId = Size

// The position of a field's text in `Counts.values`.
pub type ValueId = Size

// How many times an option was chosen in a row.
pub data Tally { row_id: RowId, option: Size, count: Int } where count > 0

// Each site's tallies are in order of row, and then of option. `by_site` has every choice, and
// there a row's id is just its context.
//
// The rest is empty unless some site is given a field. `values` has the texts that such fields had,
// in order. `by_value` has each site's choices again, where its field had a value, in the rows that
// `row_of` gives them.
pub data Counts {
  by_site: List<List<Tally>>,
  values: List<List<u8>> = [],
  by_value: List<List<Tally>> = [],
}

// Each value has a row for each of the site's contexts. This is none if no tally could be in it.
pub fn row_of(site: Site, value: ValueId, context: Size) -> RowId? {
  Size.of(i128(value) * site.contexts + context)
}

pub fn value_in(site: Site, row_id: RowId) -> ValueId { row_id / site.contexts }

pub fn context_in(site: Site, row_id: RowId) -> Size { row_id % site.contexts }

// Real samples couldn't hold more choices than this at one site, and the model adds the counts up.
pub const max_total = 1 << 56

pub spec fn Counts.fit(self, grammar: Grammar) -> Bool {
  @by_site.size == grammar.sites.size
    and (every i, tallies in @by_site { fit_site(tallies, grammar.sites[i], 1) })
    and if grammar.has_givens() {
      @by_value.size == grammar.sites.size
    } else {
      @values.is_empty() and @by_value.is_empty()
    }
    and (every i in 1..@values.size { @values[i - 1] < @values[i] })
    and every i, tallies in @by_value {
      fit_site(tallies, grammar.sites[i], @values_at(grammar.sites[i]))
    }
}

// Whether samples could have given these counts.
pub fn Counts.are_possible(self, grammar: Grammar) -> Bool {
  claim result == @fit(grammar)
  claim never panics

  sites = grammar.sites
  if @by_site.size != sites.size { return false }
  for i, tallies in @by_site {
    if not are_possible_at(tallies, sites[i], 1) { return false }
  }

  if not grammar.has_givens() { return @values.is_empty() and @by_value.is_empty() }
  for i in 1..@values.size {
    if not @values[i - 1] < @values[i] { return false }
  }

  if @by_value.size != sites.size { return false }
  for i, tallies in @by_value {
    if not are_possible_at(tallies, sites[i], @values_at(sites[i])) { return false }
  }

  true
}

fn Counts.values_at(self, site: Site) -> Size {
  if site.given is none { 0 } else { @values.size }
}

// The tallies may have `copies` rows for each of the site's contexts.
pub spec fn fit_site(tallies: [Tally], site: Site, copies: Size) -> Bool {
  (every tally in tallies {
    tally.row_id < copies * site.contexts and tally.option < site.options
  })
    and are_in_order(tallies)
    and tallies.sum(tally => tally.count) <= max_total
}

pub spec fn are_in_order(tallies: [Tally]) -> Bool {
  every i in 1..tallies.size { tallies[i - 1].is_before(tallies[i]) }
}

pub fn Tally.is_before(self, other: Tally) -> Bool {
  (@row_id, @option) < (other.row_id, other.option)
}

fn are_possible_at(tallies: [Tally], site: Site, copies: Size) -> Bool {
  claim result == fit_site(tallies, site, copies)
  claim never panics

  rows = i128(copies) * site.contexts
  var total = 0
  for i, tally in tallies {
    if tally.row_id >= rows or tally.option >= site.options { return false }
    if i > 0 and not tallies[i - 1].is_before(tally) { return false }
    if tally.count > max_total - total { return false }
    total += tally.count
  }

  true
}

// Leaves a site only its counts by value in these rows.
pub fn Counts.keep_only(edit self, grammar: Grammar, site: Size, row_ids: Set<RowId>) {
  proved require @fit(grammar), site < @by_value.size
  claim @fit(grammar) and @by_value.size == old @by_value.size

  @by_value[site] =
    in_rows(@by_value[site], row_ids, grammar.sites[site], @values_at(grammar.sites[site]))
}

fn in_rows(tallies: [Tally], row_ids: Set<RowId>, site: Site, copies: Size) -> List<Tally> {
  proved require fit_site(tallies, site, copies)
  claim fit_site(result, site, copies)

  var kept = List<Tally>()
  for done, tally in tallies {
    invariant fit_site(kept, site, copies)
    invariant kept.sum(one => one.count) <= tallies[..done].sum(one => one.count)
    invariant if kept.size > 0 and done < tallies.size {
      kept[kept.size - 1].is_before(tallies[done])
    }

    if row_ids.has(tally.row_id) { kept.push(tally) }
  }

  kept
}
