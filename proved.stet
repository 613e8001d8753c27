// Laws about several calls of a codec. This file is only here for its proofs.

import ./opsgram { Block, Codec }

// Every message comes back character for character, unless it's over the receiver's own limit.
pub fn send(codec: Codec, message: Str, max_size: Size, block: Block) -> Text {
  claim if message.size <= max_size {
    succeeds and result == message
  } else {
    fails :longer_than(_)
  }

  codec.decode(codec.encode(message, block), max_size, block)
}

// A packet that was cut short is refused, and as damaged if its message is within the limit.
pub fn send_cut_short(
  codec: Codec,
  message: Str,
  lost: Size,
  max_size: Size,
  block: Block,
) -> Text? {
  claim if lost > 0 { fails or result is none }
  claim if fails :longer_than(_) { message.size > max_size }

  packet = codec.encode(message, block)
  if lost > packet.size { return none }
  arrived = packet[..packet.size - lost]
  proof codec.no_packet_starts_another(arrived, packet, block)
  proof codec.spoiling_adds_no_length(packet, message, block, arrived, max_size)
  codec.decode(arrived, max_size, block)
}

// So is one that has bytes added to its end.
pub fn send_with_more(
  codec: Codec,
  message: Str,
  added: [u8],
  max_size: Size,
  block: Block,
) -> Text {
  claim if added.size > 0 { fails }
  claim if fails :longer_than(_) { message.size > max_size }

  packet = codec.encode(message, block)
  arrived = concat([packet, added])
  proof codec.no_packet_starts_another(packet, arrived, block)
  proof codec.spoiling_adds_no_length(packet, message, block, arrived, max_size)
  codec.decode(arrived, max_size, block)
}

// So is a usual packet that has any other byte than zero after it, or a whole block to spare.
pub fn send_with_other_filling(
  codec: Codec,
  message: Str,
  filling: [u8],
  max_size: Size,
  block: Block,
) -> Text {
  claim if filling.any(byte => byte != 0) or filling.size >= block { fails }
  claim if fails :longer_than(_) { message.size > max_size }

  usual = codec.encode(message)
  arrived = concat([usual, filling])
  proof codec.only_zeros_follow_a_packet(usual, arrived, block)
  proof codec.spoiling_adds_no_length(usual, message, 1, arrived, max_size)
  codec.decode(arrived, max_size, block)
}

// A block only adds zeros to the usual packet, and never takes more blocks than that needs.
pub fn encode_both_ways(codec: Codec, message: Str, block: Block) -> (List<u8>, List<u8>) {
  spec usual = result.0
  spec filled = result.1

  claim usual.is_prefix_of(filled) and every at in usual.size..filled.size { filled[at] == 0 }
  claim filled.size % block == 0 and filled.size < usual.size + block

  (codec.encode(message), codec.encode(message, block))
}
