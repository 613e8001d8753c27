// A checksum of a grammar's forms, so that a saved model is never used with another grammar by
// mistake. Even a change of wording counts, since the other end would write the old words.

import crc
import leb128
import ../pattern { Pattern }

pub fn of_forms(forms: [Pattern]) -> u32 {
  var description = List<u8>()
  for form in forms { describe(form, edit description) }
  crc.crc32(0, description)
}

// Different patterns have different descriptions, and none is the start of another.
fn describe(pattern: Pattern, edit out: List<u8>) {
  match pattern {
    :text(text) => describe_text(text, edit out)
    :sequence(parts) => {
      put_header('s', [parts.size], edit out)
      for part in parts { describe(part, edit out) }
    }
    :one_of(alternatives) => {
      put_header('o', [alternatives.size], edit out)
      for alternative in alternatives { describe(alternative, edit out) }
    }
    :repeat(part, times) => {
      put_header('r', [times.min, times.max else -1], edit out)
      describe(part, edit out)
    }
    :number(range) => put_header('d', [range.low, range.high, range.width else -1], edit out)
    :names(list) => {
      put_header('n', [list.size], edit out)
      for name in list { describe_text(name, edit out) }
    }
    :field(name, part) | :given(name, part) => {
      out.push(if pattern is :field(_, _) { 'f' } else { 'g' })
      describe_text(name, edit out)
      describe(part, edit out)
    }
  }
}

fn describe_text(text: Str, edit out: List<u8>) {
  put_header('t', [text.size], edit out)
  out.extend(text)
}

fn put_header(tag: u8, numbers: [Int], edit out: List<u8>) {
  out.push(tag)
  for number in numbers { leb128.put_signed(edit out, number) }
}
