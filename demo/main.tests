test "ordinary messages take a few bytes, and all come back" {
  trained = Codec.train(airline.grammar(), traffic.messages(1, 500))
  var sizes = List<Int>()
  for message in traffic.messages(2, 200) {
    packet = trained.encode(message)
    expect trained.decode(packet) == message
    if trained.classify(message).all(line => line.form is not none) { sizes.push(packet.size) }
  }

  expect sizes.size > 170
  expect sizes.all(size => size <= 8)
  expect sizes.sum() <= 5 * sizes.size
}
