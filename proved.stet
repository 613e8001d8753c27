// Laws about several calls of a codec. This file is only here for its proofs.

import ./opsgram { Codec }

// Every message comes back character for character, unless it's over the receiver's own limit.
pub fn send(codec: Codec, message: Str, max_size: Size) -> Text {
  claim if message.size <= max_size {
    succeeds and result == message
  } else {
    fails :longer_than(_)
  }

  codec.decode(codec.encode(message), max_size)
}

// A packet that was cut short is refused.
pub fn send_cut_short(codec: Codec, message: Str, lost: Size, max_size: Size) -> Text? {
  claim if lost > 0 { fails or result is none }

  packet = codec.encode(message)
  if lost > packet.size { return none }
  arrived = packet[..packet.size - lost]
  proof codec.no_packet_starts_another(arrived, packet)
  codec.decode(arrived, max_size)
}

// So is one that has bytes added to its end.
pub fn send_with_more(codec: Codec, message: Str, added: [u8], max_size: Size) -> Text {
  claim if added.size > 0 { fails }

  packet = codec.encode(message)
  arrived = concat([packet, added])
  proof codec.no_packet_starts_another(packet, arrived)
  codec.decode(arrived, max_size)
}
