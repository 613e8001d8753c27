test "ordinary messages take a few bytes, and all come back" {
  trained = Codec.train(airline.grammar(), traffic.messages(1, 500))
  var sizes = List<Int>()
  for message in traffic.messages(2, 200) {
    packet = trained.encode(message)
    expect trained.decode(packet) == message
    if trained.classify(message).all(line => line.form is not none) { sizes.push(packet.size) }
  }

  expect sizes.size > 170
  expect sizes.all(size => size <= 8)
  expect sizes.sum() <= 5 * sizes.size
}

// The two ends of a link may run different builds. If these change, so must the version in a saved
// model's first bytes.
test "the wire format doesn't change" {
  trained = Codec.train(airline.grammar(), traffic.messages(1, 2000))
  packets = examples.map(message => codec.hex(trained.encode(message)))
  expect packets == ["099efdc03510", "5c6009", "b557b704c0488c2bcc"]
}

test "one codec serves links with different blocks, and wastes none" {
  sender = scheduled_codec(:both)
  receiver = Codec.load(timetable.grammar(:both), sender.save())
  for message in timetable.messages(2, 2000) {
    usual = sender.encode(message)
    for block in [2, 4, 5, 8] {
      packet = sender.encode(message, block)
      expect packet.size == usual.size.ceil_div(block) * block
      expect receiver.decode(packet, block: block) == message
    }
  }
}

test "on a schedule, a flight's number saves about two thirds of its message" {
  expect mean_size(scheduled_codec(:unmarked)) >= 5.95
  expect mean_size(scheduled_codec(:both)) < 2.05
}
