# Notes

## Open questions
- **Does a grammar describe a line or a whole message?** A line. The spec has lines parse or fail
  one by one, so a grammar is a list of the forms that a line can take. The order in which forms
  follow each other is learned from the samples, and never enforced.
- **When does an alternative "parse"?** When the whole line parses with it. If two choices in one
  line compete, the one further left is settled first.
- **Who notices a flipped bit?** The link. A checksum would be a large part of a packet of a few
  bytes, so packets have none, and an altered one may decode as another message.

## Rules that must always hold
1. Every message comes back character for character, with its leading zeros, typing mistakes and
   line endings.
2. When several alternatives parse, the earliest declared one is chosen.
3. An irregular line never forces the other lines of its message into plain text.
4. Fixed wording costs nothing, and an ordinary message takes only a few bytes.
5. A packet that was cut short, or has bytes added to its end, is refused and never misread.
6. No message or packet crashes or hangs the codec.
