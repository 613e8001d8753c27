// Compresses terse operations messages, by sending only the choices made within a grammar.
//
// Write the forms that a line can take with the functions of pattern.stet, make a Grammar of them,
// and train a Codec on sample messages.

pub module

must only panic explicitly
must terminate

part src/codec_lemmas

import system
import ./src/census { Census }
import ./src/choices
import ./src/counts { Counts }
import ./src/fields
import ./src/grammar as grammars
import ./src/model { Model, trusted_counts }
import ./src/packets
import ./src/parser { Parser, parse_alone }
import ./src/range_coder { Damaged }
import ./src/replay { TooLong }
import ./src/saved
import ./src/script { Script }

pub type Grammar = grammars.Grammar
pub type GrammarError = grammars.GrammarError
pub type Mistake = grammars.Mistake
pub type Field = fields.Field
pub type LoadError = saved.LoadError

// The bytes in each block of a link that carries only whole ones, from 1 to 256.
pub type Block = range_coder.Block

// A grammar and the frequencies of its choices. Using a codec never changes it, so packets can be
// lost or reordered without harming the others.
pub type Codec { grammar: Grammar, counts: Counts, model: Model }
  claim @counts.fit(@grammar) and @model.covers(@grammar)
  claim identical(@model, Model.new(@grammar, @counts))

pub type DecodeError = damaged | longer_than(Size)

DecodeError is Shown {
  fn text(self) -> Text {
    match self {
      :damaged => "the packet is damaged, or was made by another codec"
      :longer_than(max_size) => "the message is longer than max_size, which is {max_size} bytes"
    }
  }
}

// Learns from whole messages. The same grammar and samples, in any order, give the same codec.
pub fn Codec.train(take grammar: Grammar, samples: [Text]) -> Codec {
  counts = trusted_counts(grammar, Census.of(grammar, samples))
  Codec.of_counts(grammar, counts)
}

// Returns what the codec learned, for `load` at the other end of the link.
pub fn Codec.save(self) -> List<u8> { saved.write(@grammar, @counts) }

// Restores a saved codec, given the grammar that it was trained with.
pub fn Codec.load(take grammar: Grammar, saved_model: [u8]) -> Codec fails LoadError {
  claim never panics
  claim terminates

  counts = saved.read(grammar, saved_model)
  Codec.of_counts(grammar, counts)
}

fn Codec.of_counts(take grammar: Grammar, take counts: Counts) -> Codec {
  proved require counts.fit(grammar)

  model = Model.new(grammar, counts)
  Codec { grammar, counts, model }
}

// A checksum of the grammar and what was learned. A packet doesn't say which codec made it, so the
// two ends of a link should compare these once, before they send any.
pub fn Codec.fingerprint(self) -> u32 { saved.checksum(@grammar, @counts) }

// Makes a packet of any text. Lines that don't parse travel as plain text. The packet ends with the
// fewest zeros that make it a whole number of blocks.
pub fn Codec.encode(self, message: Str, block: Block = 1) -> List<u8> {
  claim @carries(result, message, block)

  // The block only adds zeros to the usual packet.
  claim range_coder.fills_out(result, packets.write(@grammar, @model, message), block)

  // An irregular line never forces another into plain text.
  claim packets.is_sent_line_by_line(@grammar, @model, result, message, block)

  // Only the check that the parser's choices rebuild the message could stop it.
  claim never panics except [Script.answer, Script.finish, script.retell]
  claim terminates

  usual = packets.write(@grammar, @model, message)
  spec unfilled = usual
  packet = range_coder.fill(usual, block)
  proof packets.filling_keeps_the_message(@grammar, @model, unfilled, packet, message, block)
  packet
}

// Returns the message in a packet. A packet that was cut short or added to is always refused, as
// `:damaged` if its message is within `max_size`, but there's no checksum. A small packet can hold
// a long message, so give a limit for untrusted input. `block` is the one that `encode` was given,
// and the zeros that it added are part of the packet.
pub fn Codec.decode(
  self,
  packet: [u8],
  max_size: Size = system.default_decode_limit,
  block: Block = 1,
) -> Text fails DecodeError {
  claim if succeeds { result.size <= max_size }

  // It accepts the packets that carry a message within the limit, and no others.
  claim if succeeds { @carries(packet, result, block) }
  claim every sent: Text {
    if @carries(packet, sent, block) {
      if sent.size <= max_size { succeeds and result == sent } else { fails :longer_than(_) }
    }
  }

  claim if fails :longer_than(_) { @starts_too_long(packet, max_size) }
  claim never panics
  claim terminates

  message = packets.read(@grammar, @model, packet, max_size, block) catch error {
    match error {
      Damaged(_) => fail :damaged
      TooLong(_) => fail :longer_than(max_size)
    }
  }

  message.into_text() else fail :damaged
}

// A line without its ending. `form` is a position in the grammar's forms, or none for plain text.
pub data Line { text: Str, form: Size? }

// Says how each line of a message would travel. This shows what a grammar doesn't cover yet.
pub fn Codec.classify(self, message: Str) -> List<Line> {
  from message
  claim result == lines_of(@grammar, message)
  claim never panics
  claim terminates

  var lines = List<Line>(), parser = Parser.new(), unused = List<Size>(), rest = message
  while not rest.is_empty() {
    invariant lines + lines_of(@grammar, rest) == lines_of(@grammar, message)

    (line, after) = choices.first_line(rest)
    rest = after
    lines.push(Line { text: line.text, form: parser.parse(@grammar, line.text, edit unused) })
    unused.clear()
  }

  lines
}

// Lists the fields that a message sets, in the order in which they end.
pub fn Codec.fields(self, message: Str) -> List<Field> {
  // They come from the very choices that `encode` is proved to send.
  claim fields.are_set_by(result, @grammar, message)

  claim never panics except [Script.answer, Script.finish, script.retell, fields.whole_text]
  claim terminates

  fields.of_message(@grammar, message)
}

// The rest of this file defines the terms that the claims above use. None of it runs.

// The packet is the range coding of some choices that make the message, followed by the fewest
// zeros that make whole blocks.
pub spec fn Codec.carries(self, packet: [u8], message: [u8], block: Block) -> Bool {
  packets.carries(@grammar, @model, packet, message, block)
}

// Whatever follows them, these bytes could only be the packet of a message that's over the limit.
pub spec fn Codec.starts_too_long(self, packet: [u8], max_size: Size) -> Bool {
  packets.starts_too_long(@grammar, @model, packet, max_size)
}

// The lines and forms that `encode` is proved to send.
spec fn lines_of(grammar: Grammar, text: Str) -> List<Line> {
  decreases text.size

  if text.is_empty() { return [] }
  (line, rest) = choices.first_line(text)
  [Line { text: line.text, form: parse_alone(grammar, line.text)?.form }] + lines_of(grammar, rest)
}
