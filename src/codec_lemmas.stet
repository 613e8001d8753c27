// The lemmas and laws about a Codec that need its private fields. The other laws are in
// proved.stet.

part of opsgram

// No packet is the start of a longer one with the same block.
pub proof fn Codec.no_packet_starts_another(self, packet: [u8], longer: [u8], block: Block) {
  require packet.is_prefix_of(longer)
  claim every a: Text {
    every b: Text {
      if @carries(packet, a, block) and @carries(longer, b, block) { packet.size == longer.size }
    }
  }

  if packet.size < longer.size {
    packets.no_packet_starts_another(@grammar, @model, packet, longer, block)
  }
}

// Bytes that start with a usual packet are only a packet in blocks if the rest is its filling.
pub proof fn Codec.only_zeros_follow_a_packet(self, usual: [u8], longer: [u8], block: Block) {
  require usual.is_prefix_of(longer)
  claim every a: Text {
    every b: Text {
      if @carries(usual, a, block: 1) and @carries(longer, b, block) {
        range_coder.fills_out(longer, usual, block)
      }
    }
  }

  packets.only_zeros_follow_a_packet(@grammar, @model, usual, longer, block)
}

// A packet that's cut short or added to only seems too long if its message is.
pub proof fn Codec.spoiling_adds_no_length(
  self,
  packet: [u8],
  message: [u8],
  block: Block,
  arrived: [u8],
  max_size: Size,
) {
  require @carries(packet, message, block)
  require arrived.is_prefix_of(packet) or packet.is_prefix_of(arrived)
  claim if @starts_too_long(arrived, max_size) { message.size > max_size }

  packets.spoiling_adds_no_length(@grammar, @model, packet, message, block, arrived, max_size)
}

// Loading what a codec saved gives that very codec.
pub proof fn a_saved_codec_comes_back(codec: Codec) {
  claim identical(Codec.load(codec.grammar, codec.save()), codec)
}
