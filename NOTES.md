# Notes

## Open questions
- **May the parser give up on a line that's too much work?** It never does, so that rule 2 always
  holds. But with ambiguous repeats nested four deep, a short line that breaks a limit can use up
  the memory (README.md, Size and speed), which is an exception to rule 6. The alternatives are to
  send such a line as plain text after a set amount of work, or to refuse such grammars.
- **Does a grammar describe a line or a whole message?** A line. The spec has lines parse or fail
  one by one, so a grammar is a list of the forms that a line can take. The order in which forms
  follow each other is learned from the samples, and never enforced.
- **When does an alternative "parse"?** When the whole line parses with it. If two choices in one
  line compete, the one further left is settled first.
- **Who notices a flipped bit?** The link. A checksum would be a large part of a packet of a few
  bytes, so packets have none, and an altered one may decode as another message. On the demo's
  traffic, about one flipped bit in 25 goes unnoticed.
- **Should `decode` have a limit by default?** It has none, since every message has to come back.
  A packet of 1.3 KB can hold 21 MB of text, so a caller who doesn't trust it must give a limit.
- **Is CR CR LF a line ending, as on some teletype links?** No. Its first CR is part of the line,
  which is then irregular unless its form ends in `optional(text("\r"))`. A new ending would change
  the packets' format.

## Rules that must always hold
1. Every message comes back character for character, with its leading zeros, typing mistakes and
   line endings.
2. When several alternatives parse, the earliest declared one is chosen.
3. An irregular line never forces the other lines of its message into plain text.
4. Fixed wording costs nothing, and an ordinary message takes only a few bytes.
5. A packet that was cut short, or has bytes added to its end, is refused and never misread.
6. No message or packet crashes or hangs the codec.

## Other rules
- Matching is exact. A change of case, a space at the end or a stray CR makes a line irregular.
- A blank line is irregular unless a form matches it. A message's last line ending doesn't start one.
- A number with more digits than its pattern allows doesn't parse, even if the extra ones are zeros.
- Numbers have no sign, and a range below zero is refused. Write the sign as `optional(text("-"))`.
- A grammar is also refused if it has an empty range or list of options, a width too narrow for its
  range, a line feed in its wording, or a repeat whose limits cross or whose part can be empty.
- One choice can have at most 3 billion options, since their shares have to fit in 32 bits.
  `Grammar.new` panics beyond that.
- A grammar with no forms and a codec with no samples both work. So does any choice that the samples
  never made.
- A message is UTF-8 text, and a packet that decodes to anything else is damaged.
