test "ordinary messages take a few bytes, and all come back" {
  trained = Codec.train(airline.grammar(), traffic.messages(1, 500))
  var sizes = List<Int>()
  for message in traffic.messages(2, 200) {
    packet = trained.encode(message)
    expect trained.decode(packet) == message
    if trained.classify(message).all(line => line.form is not none) { sizes.push(packet.size) }
  }

  expect sizes.size > 170
  expect sizes.all(size => size <= 8)
  expect sizes.sum() <= 5 * sizes.size
}

// The two ends of a link may run different builds. If these change, so must the version in a saved
// model's first bytes.
test "the wire format doesn't change" {
  trained = Codec.train(airline.grammar(), traffic.messages(1, 2000))
  packets = examples.map(message => codec.hex(trained.encode(message)))
  expect packets == ["099efdc03510", "5c6009", "b557b704c0488c2bcc"]
}

test "on a schedule, a flight's number saves about two thirds of its message" {
  expect mean_size(scheduled_codec(is_marked: false)) >= 5.95
  expect mean_size(scheduled_codec(is_marked: true)) < 2.05
}
