// The format of a saved model, which is the counts that a codec learned from.
//
//   4 bytes   "OPG1". The 1 has to change if the same counts would ever give different packets
//   4 bytes   the grammar's digest, lowest byte first
//   then      for each site, how many tallies it has, and each one's context, option and count,
//             all in LEB128
//   4 bytes   the CRC-32 of everything before it, lowest byte first

import crc
import cursor { Cursor }
import leb128
import ./counts { Counts, Tally, are_possible, fit_site, max_total }
import ./grammar { Grammar }

const magic = "OPG1"

pub type LoadError = not_a_model | damaged | other_grammar

LoadError is Shown {
  fn text(self) -> Text {
    match self {
      :not_a_model => "this isn't a saved model, or is from another version of the package"
      :damaged => "the saved model is damaged"
      :other_grammar => "the model was trained with another grammar"
    }
  }
}

// These bytes are the saved form of the counts.
pub spec fn spell(saved: [u8], grammar: Grammar, counts: Counts) -> Bool {
  end = saved.size - 4
  end >= 8
    and saved.starts_with(magic)
    and saved.le32(4) == grammar.digest
    and saved[8..end] == counts.by_site.flat_map(site_bytes)
    and saved.le32(end) == crc.crc32(0, saved[..end])
}

spec fn site_bytes(tallies: List<Tally>) -> List<u8> {
  leb128.encoding(tallies.size) + tallies.flat_map(tally_bytes)
}

spec fn tally_bytes(tally: Tally) -> List<u8> {
  leb128.encoding(tally.context) + leb128.encoding(tally.option) + leb128.encoding(tally.count)
}

pub fn write(grammar: Grammar, counts: Counts) -> List<u8> {
  claim spell(result, grammar, counts)

  var saved = contents(grammar, counts)
  saved.put_le32(crc.crc32(0, saved))
  saved
}

pub fn checksum(grammar: Grammar, counts: Counts) -> u32 { crc.crc32(0, contents(grammar, counts)) }

fn contents(grammar: Grammar, counts: Counts) -> List<u8> {
  claim result.size >= 8 and result.starts_with(magic) and result.le32(4) == grammar.digest
  claim result[8..] == counts.by_site.flat_map(site_bytes)

  var out = copy magic.bytes
  out.put_le32(grammar.digest)
  for tallies in counts.by_site { put_tallies(edit out, tallies) }

  out
}

fn put_tallies(edit out: List<u8>, tallies: [Tally]) {
  claim out == old out + site_bytes(tallies)

  leb128.put(edit out, u64(tallies.size))
  for i, tally in tallies {
    invariant out == old out + leb128.encoding(tallies.size) + tallies[..i].flat_map(tally_bytes)

    leb128.put(edit out, u64(tally.context))
    leb128.put(edit out, u64(tally.option))
    leb128.put(edit out, u64(tally.count))
  }
}

pub fn read(grammar: Grammar, saved: [u8]) -> Counts fails LoadError {
  claim if succeeds { result.fit(grammar) }
  claim every written: Counts {
    if written.fit(grammar) and spell(saved, grammar, written) { succeeds and result == written }
  }

  claim never panics
  claim terminates

  if not saved.starts_with(magic) { fail :not_a_model }
  end = saved.size - 4
  if end < magic.size or saved.le32(end) != crc.crc32(0, saved[..end]) { fail :damaged }

  var input = cursor.new(saved[magic.size..end])
  counts = {
    if input.le32() != grammar.digest { fail LoadError.other_grammar }
    read_counts(edit input, grammar)
  } catch cursor.Error(_) {
    fail :damaged
  }

  if not input.is_at_end() { fail :damaged }
  counts
}

fn read_counts(edit input: Cursor, grammar: Grammar) -> Counts {
  claim if succeeds { result.fit(grammar) }
  claim every written: Counts {
    if written.fit(grammar) and old input.rest == written.by_site.flat_map(site_bytes) {
      succeeds and result == written and input.rest.is_empty()
    }
  }

  var by_site = List<List<Tally>>()
  for i, site in grammar.sites {
    invariant by_site.size == i and every j in 0..i { fit_site(by_site[j], grammar.sites[j]) }
    invariant every written: Counts {
      if written.fit(grammar) and old input.rest == written.by_site.flat_map(site_bytes) {
        by_site == written.by_site[..i] and input.rest == written.by_site[i..].flat_map(site_bytes)
      }
    }

    tallies = read_tallies(edit input)
    if not are_possible(tallies, site) { fail LoadError.damaged }
    by_site.push(tallies)
  }

  Counts { by_site }
}

fn read_tallies(edit input: Cursor) -> List<Tally> {
  claim every written: List<Tally> {
    if (old input.rest).starts_with(site_bytes(written))
        and written.all(tally => tally.count <= max_total) {
      succeeds and result == written and old input.rest == site_bytes(written) + input.rest
    }
  }

  size = input.varint_size()
  var tallies = List<Tally>()
  for i in 0..size {
    invariant every written: List<Tally> {
      if (old input.rest).starts_with(site_bytes(written))
          and written.all(tally => tally.count <= max_total) {
        size == written.size
          and tallies == written[..i]
          and old input.rest
            == leb128.encoding(size) + written[..i].flat_map(tally_bytes) + input.rest
      }
    }

    tallies.push(read_tally(edit input))
  }

  tallies
}

fn read_tally(edit input: Cursor) -> Tally {
  claim every written: Tally {
    if (old input.rest).starts_with(tally_bytes(written)) and written.count <= max_total {
      succeeds and result == written and old input.rest == tally_bytes(written) + input.rest
    }
  }

  context = input.varint_size()
  option = input.varint_size()
  count = input.varint_size()
  if count == 0 { fail LoadError.damaged }
  Tally { context, option, count }
}
