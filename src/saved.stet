// The format of a saved model, which is the counts that a codec learned from.
//
//   4 bytes   "OPG1". The 1 has to change if the same counts would ever give different packets
//   4 bytes   the grammar's digest, lowest byte first
//   then      for each site, how many tallies it has, and each one's context, option and count,
//             all in LEB128
//   4 bytes   the CRC-32 of everything before it, lowest byte first

import crc
import cursor { Cursor }
import leb128
import ./counts { Counts, Tally }
import ./grammar { Grammar, Site }

const magic = "OPG1"

pub type LoadError = not_a_model | damaged | other_grammar

LoadError is Shown {
  fn text(self) -> Text {
    match self {
      :not_a_model => "this isn't a saved model, or is from another version of the package"
      :damaged => "the saved model is damaged"
      :other_grammar => "the model was trained with another grammar"
    }
  }
}

pub fn write(grammar: Grammar, counts: Counts) -> List<u8> {
  var saved = contents(grammar, counts)
  saved.put_le32(crc.crc32(0, saved))
  saved
}

pub fn checksum(grammar: Grammar, counts: Counts) -> u32 { crc.crc32(0, contents(grammar, counts)) }

fn contents(grammar: Grammar, counts: Counts) -> List<u8> {
  var out = copy magic.bytes
  out.put_le32(grammar.digest)
  for tallies in counts.by_site {
    leb128.put(edit out, u64(tallies.size))
    for Tally { context, option, count } in tallies {
      for number in [Int(context), option, count] { leb128.put(edit out, u64(number)) }
    }
  }

  out
}

pub fn read(grammar: Grammar, saved: [u8]) -> Counts fails LoadError {
  if not saved.starts_with(magic) { fail :not_a_model }
  end = saved.size - 4
  if end < magic.size or saved.le32(end) != crc.crc32(0, saved[..end]) { fail :damaged }

  var input = cursor.new(saved[magic.size..end])
  by_site = {
    if input.le32() != grammar.digest { fail LoadError.other_grammar }
    grammar.sites.map(site => read_tallies(edit input, site))
  } catch cursor.Error(_) {
    fail :damaged
  }

  if not input.is_at_end() { fail :damaged }
  Counts { by_site }
}

fn read_tallies(edit input: Cursor, site: Site) -> List<Tally> {
  var tallies = List<Tally>(), total: Size = 0
  for _ in 0..input.varint_size() {
    context = input.varint_size()
    option = input.varint_size()
    count = input.varint_size()
    if context >= site.contexts or option >= site.options or count == 0 { fail LoadError.damaged }
    if tallies.last() is some(last) and (last.context, last.option) >= (context, option) {
      fail LoadError.damaged
    }

    // Real samples couldn't hold more choices than this, and the model adds the counts up.
    total = Size.of(total + count) else fail LoadError.damaged
    tallies.push(Tally { context, option, count })
  }

  tallies
}
