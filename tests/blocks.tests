// Links that carry only whole blocks.

import codec { hex }
import opsgram { Block }
import ./helpers { Link, bytes_of, departure, example_codec, example_grammar, example_samples }

// The message's packet in hex, which has to come back.
fn sent(message: Str, block: Block) -> Text {
  hex(Link.new(example_grammar(), example_samples).send(message, block))
}

fn received(packet: Str, block: Block) -> Text {
  example_codec().decode(bytes_of(packet), block: block)
}

test "zeros fill out a packet's last block" {
  expect hex(example_codec().encode(departure)) == "1970cf"
  for block in [1, 3] { expect sent(departure, block) == "1970cf" }
  for block in [2, 4] { expect sent(departure, block) == "1970cf00" }
  expect sent(departure, 8) == "1970cf0000000000"
  expect sent(departure, 256) == "1970cf" + "00".repeat(253)
}

test "a packet that's already whole blocks gets no zeros" {
  expect sent("DEPARTED SIN AT 2359\nFUEL 05250 KG", 4) == "d9792c9b"
  expect sent("DEPARTED SIN AT 2359\nFUEL 98765 KG", 4) == "d97f80b6dd000000"
}

test "the empty message's own zero is filled out like any other byte" {
  expect hex(example_codec().encode("")) == "00"
  expect sent("", 4) == "00000000"
}

// The last build without blocks wrote both of these usual packets.
test "a packet with a plain line is filled out like any other" {
  mixed_endings = "DEPARTED LHR AT 0705\nSI DEICING\r\nFUEL 05200 KG"
  sixteen_bytes = "196b70a58872183e21f9f671ee5058f9"
  expect hex(example_codec().encode(mixed_endings)) == sixteen_bytes
  expect sent(mixed_endings, 8) == sixteen_bytes

  same_endings = "DEPARTED LHR AT 0705\r\nSI DEICING\r\nFUEL 05200 KG"
  seventeen_bytes = "1973643416ce298899129004b7c619d63b"
  expect hex(example_codec().encode(same_endings)) == seventeen_bytes
  expect sent(same_endings, 8) == seventeen_bytes + "00".repeat(7)
}

test "any byte but zero after the usual packet is damage" {
  expect received("1970cf0000000001", 8) fails :damaged
  expect received("1970cf2000000000", 8) fails :damaged

  // Most of these are further on than the range coder ever looks.
  codec = example_codec()
  for at in 3..256 {
    var packet = codec.encode(departure, block: 256)
    packet[at] = 1
    expect codec.decode(packet, block: 256) fails :damaged
  }
}

test "a packet with too few zeros was cut short, and one with too many was added to" {
  for packet in ["", "1970cf", "1970cf0000", "1970cf0000000000"] {
    expect received(packet, 4) fails :damaged
  }

  expect example_codec().decode([0x19, 0x70, 0xcf, 0]) fails :damaged
}

test "a block has from 1 to 256 bytes" {
  expect [-1, 0, 1, 256, 257].map(size => Block.of(size)) == [none, none, 1, 256, none]
}
