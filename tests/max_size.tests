// Which packets are too long for `decode`'s `max_size`, and which are damaged.

import ./helpers { departure, example_codec, expect_packets }

test "max_size counts only the message" {
  codec = example_codec()
  packet = codec.encode(departure, block: 256)
  expect codec.decode(packet, max_size: 34, block: 256) == departure
  expect codec.decode(packet, max_size: 33, block: 256) fails :longer_than(33)
  expect codec.decode(packet + [1], max_size: 33, block: 256) fails :longer_than(33)
}

test "a packet that's cut short is damaged, even if its message only just fits max_size" {
  codec = example_codec()
  block = each(1, 4)
  expect_packets(codec, [("DEPARTED LHR AT 0705", "196a")])
  for max_size in [20, 28] { expect codec.decode([0x19], max_size, block) fails :damaged }

  expect_packets(codec, [("DEPARTED LHR AT 0031\nFUEL 12100 KG", "0a3b375d")])
  for max_size in [34, 40] {
    expect codec.decode([0x0a, 0x3b, 0x37], max_size, block) fails :damaged
  }
}

test "only a whole packet whose message is over max_size has to be too long" {
  codec = example_codec()
  expect codec.decode([0x19, 0x6a], max_size: 20) == "DEPARTED LHR AT 0705"
  expect codec.decode([0x19, 0x6a], max_size: 19) fails :longer_than(19)
  expect codec.decode([0x19, 0x6a, 0, 0], max_size: 20, block: 4) == "DEPARTED LHR AT 0705"
  expect codec.decode([0x19, 0x6a, 0, 0], max_size: 19, block: 4) fails :longer_than(19)
  expect codec.decode([0x19, 0x6a], max_size: 20, block: 4) fails :damaged
  expect codec.decode([0x19, 0x6a, 0], max_size: 20, block: 4) fails :damaged
}

test "max_size counts bytes, and not characters" {
  codec = example_codec()
  packet = codec.encode("SI Zürich ✈")
  expect codec.decode(packet, max_size: 14) == "SI Zürich ✈"
  expect codec.decode(packet, max_size: 13) fails :longer_than(13)
}

test "a max_size of 0 allows the empty message, whose packet isn't empty" {
  expect example_codec().decode([0], max_size: 0) == ""
  expect example_codec().decode([], max_size: 0) fails :damaged
}
