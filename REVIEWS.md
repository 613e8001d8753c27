# Reviews

## 2027-01-08, of 9e8c212
One bug, in which a refusal gives the wrong reason. No message that arrived whole was lost or
changed, and nothing panicked. Packets are in hex, and use the codec of README.md's first example.

### Bug: a packet that was cut short can be reported as too long
**Input.** "DEPARTED LHR AT 0705" has 20 bytes, and its packet is `19 6a`. Drop the last byte, and
call `decode([0x19], max_size: 20)`.

**Right answer.** `:damaged`. README.md says that a packet that's cut short "fails with `:damaged`,
and not `:longer_than`, if its message is within `max_size`".

**What it did.** It failed with `:longer_than`, as it does with a `max_size` of 25 or 28, or with
`block: 4`. So a receiver that asks again for damaged packets, and drops long ones, would drop a good
message.

Likewise, "DEPARTED LHR AT 0031\nFUEL 12100 KG" (34 bytes) is `0a 3b 37 5d`, and `0a 3b 37` is
`:longer_than` with a `max_size` of 40. Of 10,747 cuts of such messages, 286 got that answer with a
limit of 34, 73 with 40, and none with 64, 128 or 4,096.

### Gaps for the owner to decide
1. **Can a link cut a packet short, and then fill out its block with zeros?** That can be read as
   another message, with no warning. With a block of 4, "DEPARTED LHR AT 0001\nFUEL 11500 KG" is
   `09 12 96 33`, and `09 00 00 00` decodes as "DEPARTED LHR AT 0000". With a block of 8, 1,341 of
   10,730 such packets were misread. They're valid packets, so only a check on the link can tell.
2. **Does every link check its frames?** Packets have no checksum, and 3% of 120,536 with one flipped
   bit decoded. `19 70 cf` says "FUEL 05200 KG", and `19 71 cf` says "FUEL 07500 KG".
3. **Can a link add blocks of zeros?** With a block of 4, `19 70 cf 00 00 00 00 00` is `:damaged`,
   though the ticket has `decode` pass over the zeros. NOTES.md asks this too. And a block of zeros
   by itself decodes as the empty message.
4. **Can the samples hold the same message twice,** as a log with resent messages would? Then a
   `given` that predicts nothing does more than README.md's "next to no harm". Take one sample for
   each of 300 flights, with two random times and one of 60 airports, all given the flight. Fresh
   messages average 5.0 bytes. With a tenth of the samples repeated they take 5.4, with all of them
   twice 5.8, and with 20 copies 7.4. Without `given` they stay at 5.0.
5. **Can lines run to many thousands of bytes?** README.md's advice to leave out a repeat's limits
   doesn't always help. Put `names` of 1 to 10 As inside three levels of `repeat(…, 1)`. To encode
   20,000 As and a "!" takes about 20 s and 360 MB. With names of 1 to 5 As it takes 0.03 s.
6. **Should `decode` have a limit by default?** A codec that was trained on one long repeat put a
   message of 1.2 MB in 42 bytes.

### Tried, with nothing wrong
- 8,140 random grammars and 101,000 lines, against a parser that was written apart from this one.
  They had ties, nested repeats with limits, numbers up to the largest Int, empty names, NUL and
  non-ASCII text. Every form and field agreed, and the messages came back from a loaded codec.
- Every block from 1 to 256, including on packets that end in a zero of their own. Wrong filling,
  added bytes, and a `max_size` of just the message's size.
- 20,000 saved models with a changed byte and a mended checksum, and as many random packets.
- A saved model, its fingerprint and 200,000 packets are the same as in the build before blocks.
- Hard lines of 250 bytes, with 100 patterns and names of 250 lengths, took at most 0.12 s.
  A message of 15.6 MB came back in 0.4 s.
- An irregular line among regular ones cost its own text and at most 4 bytes.
