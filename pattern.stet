// The parts that a grammar is written in. Each form that a line can take is one Pattern.

pub module

// The functions below are the short way to write these cases, and say what each one matches.
pub type Pattern =
  | text(Text)
  | sequence(List<Pattern>)
  | one_of(List<Pattern>)
  | repeat(Pattern, Times)
  | number(NumberRange)
  | names(List<Text>)
  | field(Text, Pattern)
  | given(Text, Pattern)

// With no `max`, there's no upper limit.
pub data Times { min: Size, max: Size? }

// With no `width`, a number may have up to as many digits as `high` has.
pub data NumberRange { low: Int, high: Int, width: Size? }

// Fixed wording, which is never sent.
pub fn text(wording: Str) -> Pattern { :text(wording) }

// Each of the parts in turn.
pub fn sequence(take parts: List<Pattern>) -> Pattern { :sequence(parts) }

// The earliest of the alternatives with which the whole line parses.
pub fn one_of(take alternatives: List<Pattern>) -> Pattern { :one_of(alternatives) }

// The part if the line parses with it, and otherwise nothing.
pub fn optional(take part: Pattern) -> Pattern { :one_of([part, text("")]) }

// The part, from `min` to `max` times, and as many times as the rest of the line allows.
pub fn repeat(take part: Pattern, min: Size = 0, max: Size? = none) -> Pattern {
  :repeat(part, Times { min, max })
}

// A decimal number from `low` to `high`. Leading zeros may pad it up to the length of `high`, so
// `number(0, 999)` matches 7, 07 and 007.
pub fn number(low: Int, high: Int) -> Pattern { :number(NumberRange { low, high, width: none }) }

// A decimal number from `low` to `high`, padded with zeros to exactly `width` digits.
pub fn digits(width: Size, low: Int, high: Int) -> Pattern {
  :number(NumberRange { low, high, width })
}

// The earliest of the names with which the whole line parses. A long list is as quick as a short
// one.
pub fn names(take list: List<Text>) -> Pattern { :names(list) }

// The part, whose text becomes the value of the field with this name. Many places may use one name.
pub fn field(name: Str, take part: Pattern) -> Pattern { :field(name, part) }

// The part, whose choices are learned separately for each value of the field with this name. Where
// one `given` is inside another, only the inner one applies.
pub fn given(name: Str, take part: Pattern) -> Pattern { :given(name, part) }
