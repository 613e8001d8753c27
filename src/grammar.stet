// Checks a caller's patterns, and compiles them into a graph of nodes.

part soundness

import ../pattern { NumberRange, Pattern, Times }
import ./digest

// A site is a place where a choice is made, and has frequencies of its own. They depend on a
// context, which is a number that stands for what came just before. If it's `given` a field, they
// depend on that field's value too.
pub data Site { options: Options, contexts: Contexts, given: FieldId? = none }

// The position of a field's name in the grammar's `field_names`.
pub type FieldId = Size

// Each option needs a share of its own, and a site's shares have to add up to less than 2^32.
pub type Options = Int where 1 <= it <= 3_000_000_000

// A site whose odds don't depend on what came before has just one context.
pub type Contexts = Size where it > 0

// Every grammar starts with the sites that put lines together into a message.
pub const kind_site = 0
pub const ending_site = 1
pub const is_verbatim_site = 2
pub const verbatim_byte_site = 3
pub const plain_byte_site = 4

// The options at `kind_site`, which say what comes next. The grammar's forms follow in order.
pub const no_line = 0
pub const plain_line = 1
pub const first_form = 2

// The options at `ending_site`. Only a message's last line can have no ending.
pub table Ending | spelling: Str {
  missing        | ""
  lf             | "\n"
  cr_lf          | "\r\n"
}

// A digit's context is the three digits before it in its number.
pub const digit_contexts = 1000

// A repeat's context is how many rounds it has made. Late rounds share the last context.
pub const round_contexts = 64

// A node's `next`, `body` and `targets` are positions in the grammar's nodes, and its `site` is one
// in the grammar's sites.
pub type Node =
  | wording(Wording)
  | branch(Branch)
  | names(Names)
  | number(Number)
  | start_repeat(RepeatStart)
  | repeat(Repeat)
  | start_field(FieldEdge)
  | end_field(FieldEdge)
  | end_of_line

pub data Wording { text: Text, next: Size }
pub data Branch { site: Size, targets: List<Size> }

// `positions` has where each name first appears in `list`, and `lengths` has their different sizes.
pub data Names {
  site: Size,
  list: List<Text>,
  positions: Map<List<u8>, Size>,
  lengths: List<Size>,
  next: Size,
}

// A number is a choice of width at `site`, counted from `min_width`, and then one for each digit.
pub data Number {
  site: Size,
  low: Int,
  high: Int,
  min_width: Size,
  digits_by_width: List<List<Digit>>,
  next: Size,
}

// Read together, a number's digits up to and including this one are from `low` to `high`.
pub data Digit { site: Size, low: Int, high: Int }

pub data RepeatStart { times: Times, next: Size }

// The choice between another round of `body`, which leads back here, and going on to `next`.
pub data Repeat { site: Size, times: Times, body: Size, next: Size }

// Either end of a field.
pub data FieldEdge { field: FieldId, next: Size }

// `forms` has the first node of each form that a line can take. `field_names` is sorted.
pub type Grammar {
  internal digest: u32,
  internal readonly forms: List<Size> = [],
  internal readonly nodes: List<Node> = [],
  internal readonly sites: List<Site>,
  internal readonly field_names: List<Text>,
  internal readonly nesting: ProofOnly<List<Nesting>> = proof_only([]),
}
  claim has_message_sites(@sites, @forms.size)
  claim @nesting.size == @nodes.size
  claim every at, node in @nodes { is_sound(node, at, @nesting, @sites) }
  claim every at, node in @nodes { starts_its_repeat(node, @nesting[at], @nodes, @nesting) }
  claim every node in @nodes { has_its_name(node, @field_names) }
  claim every start in @forms { start < @nesting.size and @nesting[start].is_outermost() }

pub table Mistake   | description: Str {
  nothing_to_choose | "a list of alternatives or names is empty"
  line_break        | "a text or a name has a line break, which no line can hold"
  bad_range         | "a number's range is empty or goes below zero"
  too_narrow        | "a number's upper limit has more digits than its width"
  bad_times         | "a repeat's minimum is above its maximum"
  repeats_nothing   | "a repeated part can be empty, so its rounds can't be counted"
  unnamed_field     | "a field's name is empty"
  unknown_field     | "a `given` has a name that no `field` in the grammar has"
}

// `form` is the position of the form that has the mistake, counted from 0.
pub data GrammarError { form: Size, mistake: Mistake }

GrammarError is Shown {
  fn text(self) -> Text { "in form {@form} of the grammar, {@mistake.description}" }
}

// Makes a grammar from the forms that a line can take. A line takes the earliest that parses it.
pub fn Grammar.new(forms: [Pattern]) -> Grammar fails GrammarError {
  var grammar = Grammar {
    digest: digest.of_forms(forms),
    sites: message_sites(as_options(first_form + forms.size)),
    field_names: field_names_in(forms),
  }

  end = grammar.add_node(:end_of_line, proof_only(Nesting {}))
  for form, pattern in forms {
    start = grammar.compile(pattern, end) catch mistake { fail GrammarError { form, mistake } }
    grammar.forms.push(start)
  }

  grammar
}

internal fn Grammar.has_givens(self) -> Bool { @sites.any(site => site.given is not none) }

// A kind's context is the kind before it, an ending's is its line's kind and the ending before it,
// and a plain byte's is the two bytes before it.
fn message_sites(kinds: Options) -> List<Site> {
  [
    Site { options: kinds, contexts: kinds },
    Site { options: Ending.all.size, contexts: kinds * Ending.all.size },
    Site { options: 2, contexts: 1 },
    Site { options: 256, contexts: 1 },
    Site { options: 256, contexts: 256 * 256 },
  ]
}

fn field_names_in(forms: [Pattern]) -> List<Text> {
  var found = Set<Text>()
  for form in forms { add_field_names(form, edit found) }
  found.keys().sorted()
}

fn add_field_names(pattern: Pattern, edit found: Set<Text>) {
  match pattern {
    :text(_) | :number(_) | :names(_) => {}
    :sequence(parts) | :one_of(parts) => for part in parts { add_field_names(part, edit found) }
    :repeat(part, _) | :given(_, part) => add_field_names(part, edit found)
    :field(name, part) => {
      found.add(name)
      add_field_names(part, edit found)
    }
  }
}

fn Grammar.field_named(self, name: Str) -> FieldId fails Mistake {
  claim if succeeds { result < @field_names.size }

  if name.is_empty() { fail :unnamed_field }
  field = @field_names.partition_point(other => other < name)
  if @field_names.get(field) != name { fail :unknown_field }
  field
}

// Adds nodes that match the pattern and then go on to `next`, and returns the first of them.
fn Grammar.compile(edit self, pattern: Pattern, next: Size) -> Size fails Mistake {
  proved require next < @nodes.size
  claim @extends(old self)
  claim if succeeds { @spans(result, next, matches_empty(pattern)) }

  match pattern {
    :text(text) => {
      if text.has('\n') { fail :line_break }
      if text.is_empty() { return next }
      @add_node(:wording(Wording { text, next }), proof_only(@nesting[next].before(false)))
    }
    :sequence(parts) => {
      var start = next
      for at, part in reverse parts {
        invariant @spans(start, next, every i in at..parts.size { matches_empty(parts[i]) })

        start = @compile(part, start)
      }

      start
    }
    :one_of(alternatives) => {
      if alternatives.is_empty() { fail :nothing_to_choose }
      var targets = List<Size>()
      for alternative in alternatives { targets.push(@compile(alternative, next)) }

      site = @add_site(as_options(alternatives.size))
      @add_node(
        :branch(Branch { site, targets }),
        proof_only(@nesting[next].before(matches_empty(pattern))),
      )
    }
    :repeat(part, times) => @compile_repeat(part, times, next)
    :number(range) => @compile_number(range, next)
    :names(list) => @compile_names(list, next)
    :field(name, part) => @compile_field(name, part, next)
    :given(name, part) => {
      field = @field_named(name)
      first_site = @sites.size
      start = @compile(part, next)
      @give_sites_from(first_site, field)
      start
    }
  }
}

// A site that's already given a field keeps it, since that's from an inner `given`.
fn Grammar.give_sites_from(edit self, first: Size, field: FieldId) {
  proved require first <= @sites.size
  claim identical(self, Grammar { ..old self, sites: @sites })
  claim (old @sites)[..first].is_prefix_of(@sites)

  for edit site in @sites[first..] { site.given = site.given else field }
}

fn Grammar.compile_field(edit self, name: Str, part: Pattern, next: Size) -> Size fails Mistake {
  proved require next < @nodes.size
  claim @extends(old self)
  claim if succeeds { @spans(result, next, matches_empty(part)) }

  field = @field_named(name)
  spec outside = @nesting[next]
  spec inside = Nesting { ..outside, open_fields: outside.open_fields + 1 }
  end = @add_node(:end_field(FieldEdge { field, next }), proof_only(inside))
  body = @compile(part, end)
  @add_node(
    :start_field(FieldEdge { field, next: body }),
    proof_only(outside.before(matches_empty(part))),
  )
}

fn Grammar.compile_repeat(edit self, part: Pattern, times: Times, next: Size) -> Size
    fails Mistake {
  proved require next < @nodes.size
  claim @extends(old self)
  claim if succeeds {
    @spans(result, next, times.min == 0) and not matches_empty(part)
  }

  if times.max is some(most) and most < times.min { fail :bad_times }
  if can_be_empty(part) { fail :repeats_nothing }

  // The body leads back to the repeat's node, so that needs its position before it can be made.
  spec inside = Nesting { ..@nesting[next], depth: @nesting[next].depth + 1, must_write: false }
  head = @add_node(:end_of_line, proof_only(inside))
  body = @compile(part, head)
  site = @add_site(2, round_contexts)
  @nodes[head] = :repeat(Repeat { site, times, body, next })
  @add_node(
    :start_repeat(RepeatStart { times, next: head }),
    proof_only(@nesting[next].before(times.min == 0)),
  )
}

fn Grammar.compile_number(edit self, range: NumberRange, next: Size) -> Size fails Mistake {
  proved require next < @nodes.size
  claim @extends(old self)
  claim if succeeds { @spans(result, next, false) }

  NumberRange { low, high, width } = range
  if not 0 <= low <= high { fail :bad_range }
  min_width = width else digit_count(low)
  max_width = width else digit_count(high)
  if max_width < digit_count(high) { fail :too_narrow }

  widths = max_width - min_width + 1
  var digits_by_width = List<List<Digit>>()
  for extra in 0..widths {
    invariant @extends(old self) and digits_by_width.size == extra
    invariant every digits in digits_by_width {
      can_be_spelled(digits) and has_digit_sites(@sites, digits)
    }

    digits_by_width.push(@add_digits(range, min_width + extra))
  }

  site = @add_site(widths)
  @add_node(
    :number(Number { site, low, high, min_width, digits_by_width, next }),
    proof_only(@nesting[next].before(false)),
  )
}

fn Grammar.add_digits(edit self, range: NumberRange, width: Size) -> List<Digit> {
  proved require 0 <= range.low <= range.high, width > 0, range.low < pow10(width)
  claim @extends(old self) and can_be_spelled(result) and has_digit_sites(@sites, result)

  var digits = List<Digit>(), low = range.low, high = range.high
  for done in 0..width {
    invariant 0 <= low <= high and low < pow10(width - done)
    invariant if done > 0 {
      low == digits[done - 1].low / 10 and high == digits[done - 1].high / 10
    }

    digits.push(Digit { site: @add_site(10, digit_contexts), low, high })
    low /= 10
    high /= 10
  }

  digits.reverse()
  digits
}

fn Grammar.compile_names(edit self, list: [Text], next: Size) -> Size fails Mistake {
  spec may_be_empty = any name in list { name.size == 0 }

  proved require next < @nodes.size
  claim @extends(old self)
  claim if succeeds { @spans(result, next, may_be_empty) }

  if list.is_empty() { fail :nothing_to_choose }
  var positions = Map<List<u8>, Size>(), lengths = List<Size>()
  for position, name in list {
    if name.has('\n') { fail :line_break }
    _ = positions.get_or_insert(name.bytes, position)
    lengths.push_unique(name.size)
  }

  site = @add_site(as_options(list.size))
  @add_node(
    :names(Names { site, list, positions, lengths, next }),
    proof_only(@nesting[next].before(may_be_empty)),
  )
}

fn Grammar.add_node(edit self, take node: Node, nesting: ProofOnly<Nesting>) -> Size {
  proved require is_sound(node, @nodes.size, @nesting + [nesting], @sites)
  proved require starts_its_repeat(node, nesting, @nodes, @nesting)
  proved require has_its_name(node, @field_names)
  claim @extends(old self) and result == old @nodes.size
  claim identical(@nodes, old @nodes + [node]) and @nesting == old @nesting + [nesting]

  @nesting = proof_only(@nesting + [nesting])
  @nodes.push(node)
  @nodes.size - 1
}

fn Grammar.add_site(edit self, options: Options, contexts: Contexts = 1) -> Size {
  claim @extends(old self) and has_site(@sites, result, options, contexts)

  @sites.push(Site { options, contexts })
  @sites.size - 1
}

fn as_options(count: Int) -> Options {
  Options.of(count) else panic("a choice has more options than the range coder can tell apart")
}

fn can_be_empty(pattern: Pattern) -> Bool {
  claim result == matches_empty(pattern)

  match pattern {
    :text(text) => text.is_empty()
    :sequence(parts) => parts.all(can_be_empty)
    :one_of(alternatives) => alternatives.any(can_be_empty)
    :repeat(part, times) => times.min == 0 or can_be_empty(part)
    :number(_) => false
    :names(list) => list.any(name => name.is_empty())
    :field(_, part) | :given(_, part) => can_be_empty(part)
  }
}

fn digit_count(number: Int) -> Size {
  claim result > 0 and number < pow10(result)

  if number < 10 { 1 } else { number.ilog10() + 1 }
}
