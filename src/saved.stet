// The format of a saved model, which is the counts that a codec learned from.
//
//   4 bytes   "OPG1". The 1 has to change if the same counts would ever give different packets
//   4 bytes   the grammar's digest, lowest byte first
//   then      for each site, how many tallies it has, and each one's row, option and count,
//             all in LEB128
//   then      only if some site is given a field: how many values there are, each one's size and
//             bytes, and each site's tallies by value, written as above
//   4 bytes   the CRC-32 of everything before it, lowest byte first

import crc
import cursor { Cursor }
import leb128
import ./counts { Counts, Tally, max_total }
import ./grammar { Grammar }

const magic = "OPG1"

pub type LoadError = not_a_model | damaged | other_grammar

LoadError is Shown {
  fn text(self) -> Text {
    match self {
      :not_a_model => "this isn't a saved model, or is from another version of the package"
      :damaged => "the saved model is damaged"
      :other_grammar => "the model was trained with another grammar"
    }
  }
}

// These bytes are the saved form of the counts.
pub spec fn spell(saved: [u8], grammar: Grammar, counts: Counts) -> Bool {
  end = saved.size - 4
  end >= 8
    and saved.starts_with(magic)
    and saved.le32(4) == grammar.digest
    and saved[8..end] == counts_bytes(grammar, counts)
    and saved.le32(end) == crc.crc32(0, saved[..end])
}

spec fn counts_bytes(grammar: Grammar, counts: Counts) -> List<u8> {
  usual = counts.by_site.flat_map(site_bytes)
  if not grammar.has_givens() { return usual }
  usual + values_bytes(counts.values) + counts.by_value.flat_map(site_bytes)
}

spec fn values_bytes(values: [List<u8>]) -> List<u8> {
  leb128.encoding(values.size) + values.flat_map(value_bytes)
}

spec fn value_bytes(value: List<u8>) -> List<u8> { leb128.encoding(value.size) + value }

spec fn site_bytes(tallies: List<Tally>) -> List<u8> {
  leb128.encoding(tallies.size) + tallies.flat_map(tally_bytes)
}

spec fn tally_bytes(tally: Tally) -> List<u8> {
  leb128.encoding(tally.row_id) + leb128.encoding(tally.option) + leb128.encoding(tally.count)
}

pub fn write(grammar: Grammar, counts: Counts) -> List<u8> {
  claim spell(result, grammar, counts)

  var saved = contents(grammar, counts)
  saved.put_le32(crc.crc32(0, saved))
  saved
}

pub fn checksum(grammar: Grammar, counts: Counts) -> u32 { crc.crc32(0, contents(grammar, counts)) }

fn contents(grammar: Grammar, counts: Counts) -> List<u8> {
  claim result.size >= 8 and result.starts_with(magic) and result.le32(4) == grammar.digest
  claim result[8..] == counts_bytes(grammar, counts)

  var out = copy magic.bytes
  out.put_le32(grammar.digest)
  for tallies in counts.by_site { put_tallies(edit out, tallies) }
  if grammar.has_givens() {
    put_values(edit out, counts.values)
    for tallies in counts.by_value { put_tallies(edit out, tallies) }
  }

  out
}

fn put_values(edit out: List<u8>, values: [List<u8>]) {
  claim out == old out + values_bytes(values)

  leb128.put(edit out, u64(values.size))
  for value in values { cursor.put_length_prefixed(edit out, value) }
}

fn put_tallies(edit out: List<u8>, tallies: [Tally]) {
  claim out == old out + site_bytes(tallies)

  leb128.put(edit out, u64(tallies.size))
  for i, tally in tallies {
    invariant out == old out + leb128.encoding(tallies.size) + tallies[..i].flat_map(tally_bytes)

    leb128.put(edit out, u64(tally.row_id))
    leb128.put(edit out, u64(tally.option))
    leb128.put(edit out, u64(tally.count))
  }
}

pub fn read(grammar: Grammar, saved: [u8]) -> Counts fails LoadError {
  claim if succeeds { result.fit(grammar) }
  claim every written: Counts {
    if written.fit(grammar) and spell(saved, grammar, written) { succeeds and result == written }
  }

  claim never panics
  claim terminates

  if not saved.starts_with(magic) { fail :not_a_model }
  end = saved.size - 4
  if end < magic.size or saved.le32(end) != crc.crc32(0, saved[..end]) { fail :damaged }

  var input = cursor.new(saved[magic.size..end])
  counts = {
    if input.le32() != grammar.digest { fail LoadError.other_grammar }
    read_counts(edit input, grammar)
  } catch cursor.Error(_) {
    fail :damaged
  }

  if not input.is_at_end() { fail :damaged }
  counts
}

fn read_counts(edit input: Cursor, grammar: Grammar) -> Counts {
  claim if succeeds { result.fit(grammar) }
  claim every written: Counts {
    if written.fit(grammar) and old input.rest == counts_bytes(grammar, written) {
      succeeds and result == written and input.rest.is_empty()
    }
  }

  var counts = Counts { by_site: read_sites(edit input, grammar.sites.size) }
  if grammar.has_givens() {
    counts.values = read_values(edit input)
    counts.by_value = read_sites(edit input, grammar.sites.size)
  }

  if not counts.are_possible(grammar) { fail LoadError.damaged }
  counts
}

fn read_values(edit input: Cursor) -> List<List<u8>> {
  claim every written: List<List<u8>> {
    if (old input.rest).starts_with(values_bytes(written)) {
      succeeds and result == written and old input.rest == values_bytes(written) + input.rest
    }
  }

  size = input.varint_size()
  var values = List<List<u8>>()
  for i in 0..size {
    invariant every written: List<List<u8>> {
      if (old input.rest).starts_with(values_bytes(written)) {
        size == written.size
          and values == written[..i]
          and old input.rest
            == leb128.encoding(size) + written[..i].flat_map(value_bytes) + input.rest
      }
    }

    values.push(input.length_prefixed())
  }

  values
}

// The bytes start with the tallies of this many sites, and no count is too large to read.
spec fn start_with_sites(bytes: [u8], sites: Int, written: [List<Tally>]) -> Bool {
  written.size == sites
    and bytes.starts_with(written.flat_map(site_bytes))
    and every tallies in written { tallies.all(tally => tally.count <= max_total) }
}

fn read_sites(edit input: Cursor, sites: Size) -> List<List<Tally>> {
  claim every written: List<List<Tally>> {
    if start_with_sites(old input.rest, sites, written) {
      succeeds and result == written and old input.rest == written.flat_map(site_bytes) + input.rest
    }
  }

  var by_site = List<List<Tally>>()
  for i in 0..sites {
    invariant every written: List<List<Tally>> {
      if start_with_sites(old input.rest, sites, written) {
        by_site == written[..i] and old input.rest == written[..i].flat_map(site_bytes) + input.rest
      }
    }

    by_site.push(read_tallies(edit input))
  }

  by_site
}

fn read_tallies(edit input: Cursor) -> List<Tally> {
  claim every written: List<Tally> {
    if (old input.rest).starts_with(site_bytes(written))
        and written.all(tally => tally.count <= max_total) {
      succeeds and result == written and old input.rest == site_bytes(written) + input.rest
    }
  }

  size = input.varint_size()
  var tallies = List<Tally>()
  for i in 0..size {
    invariant every written: List<Tally> {
      if (old input.rest).starts_with(site_bytes(written))
          and written.all(tally => tally.count <= max_total) {
        size == written.size
          and tallies == written[..i]
          and old input.rest
            == leb128.encoding(size) + written[..i].flat_map(tally_bytes) + input.rest
      }
    }

    tallies.push(read_tally(edit input))
  }

  tallies
}

fn read_tally(edit input: Cursor) -> Tally {
  claim every written: Tally {
    if (old input.rest).starts_with(tally_bytes(written)) and written.count <= max_total {
      succeeds and result == written and old input.rest == tally_bytes(written) + input.rest
    }
  }

  row_id = input.varint_size()
  option = input.varint_size()
  count = input.varint_size()
  if count == 0 { fail LoadError.damaged }
  Tally { row_id, option, count }
}
