// What a packet means, in exact arithmetic. The range coder is proved against this, where numbers
// have any size and so nothing is ever carried.

part of range_coder

// Every symbol has a share, and there's at least one symbol.
pub spec fn rises(bounds: [u32]) -> Bool {
  bounds.size >= 2 and every j in 0..bounds.size {
    every i in 0..j { bounds[i] < bounds[j] }
  }
}

// The first `count` digits of a packet's fraction, as a whole number.
spec fn digits(packet: [u8], count: Int) -> Int {
  decreases count

  if count <= 0 {
    0
  } else {
    digits(packet, count - 1) * 256 + (packet.get(count - 1) else 0)
  }
}

// The most that bytes after the packet's end could add to those digits.
spec fn leeway_of(packet: [u8], count: Int) -> Int {
  decreases count
  claim result >= 0

  if count <= packet.size { 0 } else { leeway_of(packet, count - 1) * 256 + 255 }
}

// The fractions whose first `shifted + window_bytes` digits are from `low` up to `low + width`.
pub spec data Interval { low: Int = 0, width: Int = window, shifted: Int = 0 }

// It lies between 0 and 1, and is wide enough to be shared out.
pub spec fn Interval.is_valid(self) -> Bool { @is_fraction() and @width >= min_width }

spec fn Interval.is_fraction(self) -> Bool {
  0 <= @shifted
    and 0 <= @low
    and 0 < @width <= window
    and @low + @width <= pow256(@shifted) * window
}

// The interval after one more symbol.
pub spec fn Interval.narrowed(self, bounds: [u32], symbol: Int) -> Interval {
  opaque

  claim if @is_valid() { result.is_valid() }

  if rises(bounds) and 0 <= symbol < bounds.size - 1 {
    @share(bounds, symbol).zoomed()
  } else {
    self
  }
}

spec fn Interval.share(self, bounds: [u32], symbol: Int) -> Interval {
  require rises(bounds), 0 <= symbol < bounds.size - 1
  claim if @is_valid() {
    result.width > 0 and @low <= result.low and result.low + result.width <= @low + @width
  }

  unit = @width / (Int(bounds[bounds.size - 1]) - bounds[0])
  Interval {
    low: @low + unit * (Int(bounds[symbol]) - bounds[0]),
    width: unit * (Int(bounds[symbol + 1]) - bounds[symbol]),
    shifted: @shifted,
  }
}

// The same fractions, with enough digits to share them out again.
spec fn Interval.zoomed(self) -> Interval {
  decreases min_width - @width
  claim if @is_fraction() { result.is_valid() }
  claim result.shifted >= @shifted

  if 0 < @width < min_width { @with_next_digit().zoomed() } else { self }
}

spec fn Interval.with_next_digit(self) -> Interval {
  Interval { low: @low * 256, width: @width * 256, shifted: @shifted + 1 }
}

// The packet's fraction is in the interval whatever follows it, and the packet reaches the window.
pub spec fn Interval.has(self, packet: [u8]) -> Bool {
  count = @shifted + window_bytes
  @shifted <= packet.size
    and @low <= digits(packet, count)
    and digits(packet, count) + leeway_of(packet, count) < @low + @width
}

// The packet is the one that's sent if no more symbols follow, on a link with such blocks.
pub spec fn Interval.ends_as(self, packet: [u8], block: Block) -> Bool {
  if not @is_valid() { return false }
  tail = shortest_tail(@low % window, @width)
  is_filled_after(packet, @shifted + tail.size, block)
    and digits(packet, @shifted + window_bytes) == @low + tail.offset
}

// After its first `end` bytes, the packet has just the zeros that finish a block.
pub spec fn is_filled_after(packet: [u8], end: Int, block: Block) -> Bool {
  0 <= end <= packet.size
    and packet.size == end.round_up(block)
    and every at in end..packet.size { packet[at] == 0 }
}

pub spec fn fills_out(filled: [u8], usual: [u8], block: Block) -> Bool {
  usual.is_prefix_of(filled) and is_filled_after(filled, usual.size, block)
}

// A symbol's share lies inside the interval.
pub proof fn shares_are_inside(interval: Interval, bounds: [u32], symbol: Int, packet: [u8]) {
  require interval.is_valid(), interval.narrowed(bounds, symbol).has(packet)
  claim interval.has(packet)

  if rises(bounds) and 0 <= symbol < bounds.size - 1 {
    zooming_adds_nothing(interval.share(bounds, symbol), packet)
  }
}

// No packet is in the shares of two symbols.
pub proof fn shares_are_apart(interval: Interval, bounds: [u32], a: Int, b: Int, packet: [u8]) {
  require interval.is_valid(), rises(bounds), 0 <= a < b < bounds.size - 1
  claim not (interval.narrowed(bounds, a).has(packet) and interval.narrowed(bounds, b).has(packet))

  zooming_adds_nothing(interval.share(bounds, a), packet)
  zooming_adds_nothing(interval.share(bounds, b), packet)
}

// Whatever follows a packet, it stays in its last interval.
pub proof fn endings_stay_inside(interval: Interval, packet: [u8], longer: [u8], block: Block) {
  require interval.ends_as(packet, block), packet.is_prefix_of(longer)
  claim interval.has(longer)
}

// Bytes that are added to a packet never take it out of an interval.
pub proof fn longer_packets_stay_inside(interval: Interval, packet: [u8], longer: [u8]) {
  require interval.has(packet), packet.is_prefix_of(longer)
  claim interval.has(longer)

  added_bytes_are_within_leeway(packet, longer, interval.shifted + window_bytes)
}

proof fn added_bytes_are_within_leeway(packet: [u8], longer: [u8], count: Int) {
  require packet.is_prefix_of(longer)
  decreases count
  claim digits(packet, count) <= digits(longer, count)
  claim digits(longer, count) + leeway_of(longer, count)
    <= digits(packet, count) + leeway_of(packet, count)

  if count > 0 { added_bytes_are_within_leeway(packet, longer, count - 1) }
}

// Dividing by the unit finds the share that has a packet.
proof fn point_is_in_share(interval: Interval, bounds: [u32], symbol: Int, packet: [u8]) {
  spec unit = interval.width / (Int(bounds[bounds.size - 1]) - bounds[0])
  spec offset = digits(packet, interval.shifted + window_bytes) - interval.low

  require interval.is_valid(), rises(bounds), 0 <= symbol < bounds.size - 1
  require interval.narrowed(bounds, symbol).has(packet)

  claim unit > 0 and bounds[symbol] <= offset / unit + bounds[0] < bounds[symbol + 1]

  zooming_adds_nothing(interval.share(bounds, symbol), packet)
}

proof fn zooming_adds_nothing(interval: Interval, packet: [u8]) {
  require interval.shifted >= 0
  decreases min_width - interval.width
  claim if interval.zoomed().has(packet) { interval.has(packet) }

  if 0 < interval.width < min_width { zooming_adds_nothing(interval.with_next_digit(), packet) }
}

proof fn digits_are_big_endian(packet: [u8], count: Int) {
  require 0 <= count <= packet.size
  decreases count
  claim digits(packet, count) == big_endian(packet[..count])

  if count > 0 { digits_are_big_endian(packet, count - 1) }
}

proof fn digits_past_the_end(packet: [u8], zeros: Int) {
  require zeros >= 0
  decreases zeros
  claim digits(packet, packet.size + zeros) == big_endian(packet) * pow256(zeros)

  if zeros > 0 {
    digits_past_the_end(packet, zeros - 1)
  } else {
    digits_are_big_endian(packet, packet.size)
  }
}

// Adding one to a byte, and turning the 255s after it into zeros, adds one to the number.
proof fn carrying_adds_one(was: [u8], now: [u8], at: Int) {
  require 0 <= at < was.size, now.size == was.size, now[..at] == was[..at], now[at] == was[at] + 1
  require every i in at + 1..was.size { was[i] == 255 and now[i] == 0 }
  decreases was.size
  claim big_endian(now) == big_endian(was) + 1

  last = was.size - 1
  if at < last { carrying_adds_one(was[..last], now[..last], at) }
}
