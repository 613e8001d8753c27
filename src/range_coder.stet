// A range coder for packets of a few bytes.
//
// A packet is a fraction in base 256. Each symbol narrows an interval to its own share of it, and
// the packet is the shortest run of bytes that stays inside the last interval whatever follows it.
// So no packet is the start of another, which is how the decoder knows that one was cut short. It
// refuses that as soon as a symbol depends on the missing bytes, so it never reads a wrong one.
//
// The shares are given as `bounds`, which have to rise, and needn't start at 0. Symbol i has the
// share from `bounds[i]` to `bounds[i + 1]`.

part interval

// The coder works on the next seven bytes of the fraction, which leaves room for a carry.
const window_bytes = 7
const window = 1 << 56

// A byte leaves the window when the interval is narrower than this.
const min_width = 1 << 48

type InWindow = Int where 0 <= it < window
type Width = Int where 0 < it <= window

// Where a symbol's bounds come from. The coder only asks for a few, so they needn't all be stored.
internal trait Shares {
  spec bounds(self) -> [u32]

  symbols(self) -> Size
    proved require rises(@bounds())
    claim result == @bounds().size - 1

  bound(self, at: Size) -> u32
    proved require at < @bounds().size
    claim result == @bounds()[at]
}

pub data Table { stored: [u32] }

pub Table is Shares {
  spec fn bounds(self) -> [u32] { @stored }

  inline fn symbols(self) -> Size { @stored.size - 1 }
  inline fn bound(self, at: Size) -> u32 { @stored[at] }
}

// The interval starts at `low` in the window, after the bytes in `packet`.
pub type Encoder { low: InWindow = 0, width: Width = window, packet: List<u8> = [] }

pub spec fn Encoder.interval(self) -> Interval {
  Interval { low: big_endian(@packet) * window + @low, width: @width, shifted: @packet.size }
}

pub fn Encoder.new() -> Encoder {
  claim result.interval() == Interval {}

  Encoder {}
}

internal inline fn Encoder.put(edit self, shares: any Shares, symbol: Size) {
  spec bounds = shares.bounds()

  proved require @interval().is_valid(), rises(bounds), symbol + 1 < bounds.size
  claim @interval() == (old self).interval().narrowed(bounds, symbol)
  claim never panics

  spec share = @interval().share(bounds, symbol)
  base = shares.bound(0)
  start = shares.bound(symbol)
  unit = @width / (shares.bound(shares.symbols()) - base)
  @raise(unit * (start - base))
  @width = unit * (shares.bound(symbol + 1) - start)
  while @width < min_width {
    invariant @interval().zoomed() == share.zoomed()
    decreases window - @width

    @shift()
    @width <<= 8
  }
}

pub fn Encoder.finish(take self) -> List<u8> {
  proved require @interval().is_valid()
  claim @interval().ends_as(result, block: 1)

  spec last = @interval()
  tail = shortest_tail(@low, @width)
  @raise(tail.offset)
  for done in 0..tail.size {
    invariant @packet.size == last.shifted + done
    invariant @interval().low
      == (last.low + tail.offset) * if done == 0 { 1 } else if done == 1 { 256 } else { 65536 }

    @shift()
  }

  proof digits_past_the_end(@packet, window_bytes - tail.size)
  prove pow256(5) == 1 << 40 and pow256(6) == 1 << 48 and pow256(7) == 1 << 56
  @packet
}

// Raises the bottom of the interval, and carries into the bytes that have left the window.
inline fn Encoder.raise(edit self, amount: InWindow) {
  // The fraction stays below 1, so a carry never runs off the packet's start.
  proved require @interval().low + amount < pow256(@packet.size) * window
  claim @interval() == Interval { ..(old self).interval(), low: (old self).interval().low + amount }

  raised = @low + amount
  @low = raised % window
  if raised >= window { carry(edit @packet) }
}

inline fn carry(edit packet: List<u8>) {
  proved require big_endian(packet) + 1 < pow256(packet.size)
  claim packet.size == old packet.size and big_endian(packet) == big_endian(old packet) + 1

  for at in reverse 0..packet.size {
    // The carry has run through these bytes.
    invariant packet.size == old packet.size
      and every i in at..packet.size { packet[i] == 0 and (old packet)[i] == 255 }
    invariant big_endian((old packet)[..at]) + 1 < pow256(at)

    packet[at] = packet[at] +% 1
    if packet[at] != 0 {
      proof carrying_adds_one(old packet, packet, at)
      break
    }
  }
}

fn Encoder.shift(edit self) {
  claim @interval().low == (old self).interval().low * 256 and @packet.size == old @packet.size + 1

  @packet.push(u8(@low / min_width))
  @low = (@low % min_width) << 8
}

// A packet ends with the first `size` bytes of the window, at `offset` above the interval's bottom.
data Tail { size: Int, offset: Int }

fn shortest_tail(low: Int, width: Int) -> Tail {
  require 0 <= low < window, min_width <= width <= window

  // The tail loses nothing by ending there, and no bytes after it could leave the interval.
  spec last_place = if result.size == 0 {
    1 << 56
  } else if result.size == 1 {
    1 << 48
  } else {
    1 << 40
  }

  claim 0 <= result.size <= 2 and (low + result.offset) % last_place == 0
  claim 0 <= result.offset and result.offset + last_place <= width
  claim never panics

  if low == 0 and width == window { return Tail { size: 0, offset: 0 } }
  offset = low.round_up(min_width) - low
  if offset + min_width <= width { return Tail { size: 1, offset } }
  Tail { size: 2, offset: low.round_up(min_width >> 8) - low }
}

// A link carries only whole blocks of this many bytes. On most links it's 1.
pub type Block = Int where 1 <= it <= 256

// Fills out a packet's last block with zeros, which leave its fraction as it is.
pub inline fn fill(take packet: List<u8>, block: Block) -> List<u8> {
  claim fills_out(result, old packet, block)

  packet.grow_to(packet.size.round_up(block), 0)
  packet
}

// No encoder wrote these bytes.
pub data Damaged {}

// `low` and `width` follow the encoder's. The packet's fraction is `offset` above `low`, and bytes
// after its end could add up to `leeway` to that.
pub type Decoder {
  pub readonly packet: [u8],
  shifted: Size = 0,
  low: InWindow = 0,
  width: Width = window,
  offset: InWindow,
  leeway: InWindow,
}
  claim @shifted <= @packet.size and @offset + @leeway < @width
  claim @leeway == leeway_of(@packet, @shifted + window_bytes)
  claim (digits(@packet, @shifted + window_bytes) - @offset - @low) % window == 0

pub spec fn Decoder.interval(self) -> Interval {
  Interval {
    low: digits(@packet, @shifted + window_bytes) - @offset,
    width: @width,
    shifted: @shifted,
  }
}

pub fn Decoder.new(packet: [u8]) -> Decoder {
  claim result.packet == packet and result.interval() == Interval {}

  var offset = 0, leeway = 0
  for at in 0..window_bytes {
    offset = offset * 256 + digit_at(packet, at)
    leeway = leeway * 256 + leeway_at(packet, at)
  }

  Decoder { packet, offset, leeway }
}

// Returns the symbol whose share has the packet whatever follows it, and fails only if there's
// none.
internal inline fn Decoder.next(edit self, shares: any Shares) -> Size {
  spec before = (old self).interval()
  spec bounds = shares.bounds()

  proved require before.is_valid(), rises(bounds)
  claim @packet == old @packet and @interval().has(@packet)
  claim if succeeds {
    result < bounds.size - 1 and @interval() == before.narrowed(bounds, result)
  }

  claim if fails {
    every other in 0..bounds.size - 1 { not before.narrowed(bounds, other).has(@packet) }
  }

  claim never panics
  claim terminates

  base = shares.bound(0)
  total = shares.bound(shares.symbols()) - base
  unit = @width / total
  point = @offset / unit
  prove every other in 0..bounds.size - 1 {
    if before.narrowed(bounds, other).has(@packet) {
      bounds[other] <= point + base < bounds[other + 1]
    }
  } by {
    point_is_in_share(before, bounds, other, @packet)
  }

  if point >= total { fail Damaged {} }

  symbol = symbol_at(shares, point + base)
  spec share = before.share(bounds, symbol)
  prove before.narrowed(bounds, symbol) == share.zoomed()
  start = shares.bound(symbol)
  below = unit * (start - base)
  width = unit * (shares.bound(symbol + 1) - start)
  prove below <= @offset < below + share.width
  if @offset + @leeway >= below + width {
    proof zooming_adds_nothing(share, @packet)
    fail Damaged {}
  }

  @offset -= below
  @low = (@low + below) % window
  @width = width
  while @width < min_width {
    invariant @packet == old @packet and @interval().zoomed() == share.zoomed()
    decreases window - @width

    @shift()
  }

  symbol
}

// A binary search for the symbol whose share has the point.
inline fn symbol_at(shares: any Shares, point: Int) -> Size {
  spec bounds = shares.bounds()

  proved require rises(bounds), bounds[0] <= point < bounds[bounds.size - 1]
  claim result < bounds.size - 1 and bounds[result] <= point < bounds[result + 1]

  var first: Size = 0, count = shares.symbols()
  while count > 1 {
    invariant bounds[first] <= point < bounds[first + count]
    decreases count

    half = count / 2
    if shares.bound(first + half) <= point { first += half }
    count -= half
  }

  first
}

// Fails unless the packet ends just as the encoder would have ended it here, and is filled out as
// `fill` would. With more or fewer zeros, it was added to or cut short.
pub fn Decoder.finish(self, block: Block) {
  proved require @interval().is_valid()
  claim succeeds == @interval().ends_as(@packet, block)
  claim never panics

  tail = shortest_tail(@low, @width)
  end = @shifted + tail.size
  if @packet.size != end.round_up(block) or @offset != tail.offset { fail Damaged {} }
  if @packet[end..].any(byte => byte != 0) { fail Damaged {} }
}

fn Decoder.shift(edit self) {
  require @width < min_width
  claim @width == old @width * 256
  claim @interval() == (old self).interval().with_next_digit()

  // Were the whole window past the packet's end, the leeway would be wider than the interval.
  prove @shifted < @packet.size
  @offset = @offset * 256 + digit_at(@packet, @shifted + window_bytes)
  @leeway = @leeway * 256 + leeway_at(@packet, @shifted + window_bytes)
  @low = (@low % min_width) << 8
  @width <<= 8
  @shifted += 1
}

// The window reaches past the packet's end, where a fraction's digits are zeros.
fn digit_at(packet: [u8], at: Int) -> u8 { packet.get(at) else 0 }

fn leeway_at(packet: [u8], at: Int) -> u8 {
  if at < packet.size { 0 } else { 255 }
}
