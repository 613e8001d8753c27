// A range coder for packets of a few bytes.
//
// A packet is a fraction in base 256. Each symbol narrows an interval to its own share of it, and
// the packet is the shortest run of bytes that stays inside the last interval whatever follows it.
// So no packet is the start of another, which is how the decoder knows that one was cut short.
//
// The shares are given as `bounds`, which have to rise, and needn't start at 0. Symbol i has the
// share from `bounds[i]` to `bounds[i + 1]`.

// The coder works on the next seven bytes of the fraction, which leaves room for a carry.
const window_bytes = 7
const window = 1 << 56

// A byte leaves the window when the interval is narrower than this.
const min_width = 1 << 48

// The interval starts at `low` in the window, after the bytes in `packet`.
pub type Encoder { low: Int = 0, width: Int = window, packet: List<u8> = [] }

pub fn Encoder.new() -> Encoder { Encoder {} }

pub inline fn Encoder.put(edit self, bounds: [u32], symbol: Size) {
  require symbol + 1 < bounds.size, bounds[symbol] < bounds[symbol + 1]

  base = bounds[0]
  unit = @width / (bounds[bounds.size - 1] - base)
  @raise(unit * (bounds[symbol] - base))
  @width = unit * (bounds[symbol + 1] - bounds[symbol])
  while @width < min_width {
    @shift()
    @width <<= 8
  }
}

pub fn Encoder.finish(take self) -> List<u8> {
  tail = shortest_tail(@low, @width)
  @raise(tail.offset)
  for _ in 0..tail.size { @shift() }
  @packet
}

// Raises the bottom of the interval, and carries into the bytes that have left the window.
inline fn Encoder.raise(edit self, amount: Int) {
  @low += amount
  if @low < window { return }

  @low -= window
  for at in reverse 0..@packet.size {
    @packet[at] = @packet[at] +% 1
    if @packet[at] != 0 { break }
  }
}

fn Encoder.shift(edit self) {
  @packet.push(u8(@low / min_width))
  @low = (@low % min_width) << 8
}

// A packet ends with the first `size` bytes of the window, at `offset` above the interval's bottom.
data Tail { size: Int, offset: Int }

fn shortest_tail(low: Int, width: Int) -> Tail {
  require 0 <= low < window, min_width <= width <= window

  // The tail loses nothing by ending there, and no bytes after it could leave the interval.
  spec last_place = if result.size == 0 {
    1 << 56
  } else if result.size == 1 {
    1 << 48
  } else {
    1 << 40
  }

  claim 0 <= result.size <= 2 and (low + result.offset) % last_place == 0
  claim 0 <= result.offset and result.offset + last_place <= width

  if low == 0 and width == window { return Tail { size: 0, offset: 0 } }
  offset = low.round_up(min_width) - low
  if offset + min_width <= width { return Tail { size: 1, offset } }
  Tail { size: 2, offset: low.round_up(min_width >> 8) - low }
}

// No encoder wrote these bytes.
pub data Damaged {}

// `low` and `width` follow the encoder's. The packet's fraction is `offset` above `low`.
pub type Decoder { packet: [u8], shifted: Int = 0, low: Int = 0, width: Int = window, offset: Int }

pub fn Decoder.new(packet: [u8]) -> Decoder {
  var offset = 0
  for at in 0..window_bytes { offset = offset * 256 + digit_at(packet, at) }
  Decoder { packet, offset }
}

pub inline fn Decoder.next(edit self, bounds: [u32]) -> Size {
  base = bounds[0]
  total = bounds[bounds.size - 1] - base
  unit = @width / total
  point = @offset / unit
  if point >= total { fail Damaged {} }

  symbol = bounds[1..].partition_point(bound => bound <= point + base)
  below = unit * (bounds[symbol] - base)
  @offset -= below
  @low = (@low + below) % window
  @width = unit * (bounds[symbol + 1] - bounds[symbol])
  while @width < min_width { @shift() }
  symbol
}

// Fails unless the packet ends just as the encoder would have ended it here.
pub fn Decoder.finish(self) {
  tail = shortest_tail(@low, @width)
  if @packet.size != @shifted + tail.size or @offset != tail.offset { fail Damaged {} }
}

fn Decoder.shift(edit self) {
  if @shifted == @packet.size { fail Damaged {} }
  @offset = @offset * 256 + digit_at(@packet, @shifted + window_bytes)
  @low = (@low % min_width) << 8
  @width <<= 8
  @shifted += 1
}

// The window reaches past the packet's end, where a fraction's digits are zeros.
fn digit_at(packet: [u8], at: Int) -> u8 { packet.get(at) else 0 }
