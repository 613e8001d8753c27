// Finds the choices that make a line, by a depth-first search that tries options in order.
//
// The search keeps its own stack, so a long line can't overflow the real one. It remembers its dead
// ends, and never enters one twice. But the limits of repeats multiply the states that it can be
// in, so each form is first searched without them, which takes linear time. If a form still makes
// the search turn back too often, it starts again with a guide, which knows every dead end in
// advance. That finds the same reading, but a guide is too costly to make for every line.

part guide, parser_proof

import bitset { BitSet }
import ../pattern { Times }
import ./grammar { Grammar, Names, Number, Repeat, are_positions }
import ./hops { Hops }

// A repeat's two options, in the order that they're tried.
pub const another_round = 0
pub const stop_repeating = 1

// How a search treats the limits of repeats.
type Rigor = loose | strict

// Even a loose repeat keeps its first round, or else the repeat around it could have empty ones.
fn Rigor.applied_to(self, times: Times) -> Times {
  match self {
    :loose => Times { min: min(times.min, 1), max: none }
    :strict => times
  }
}

// All that decides whether the rest of a line parses. `quota` is that of the innermost repeat.
data State { node: Size, at: Size, quota: Quota }

// The rounds that a repeat still needs and still allows, and the quota of the repeat around it.
data Quota { needed: Size, allowed: Int, outer: QuotaId }

fn Quota.of(times: Times, outer: QuotaId) -> Quota {
  Quota { needed: times.min, allowed: times.max else unlimited, outer }
}

// A position in the parser's `quotas`. Equal quotas have the same one.
type QuotaId = Int

const unlimited = Int.max_value()

// The quota outside every repeat, which has an id without being stored.
const no_quota_id = -1
const no_quota = Quota { needed: 0, allowed: 0, outer: no_quota_id }

// A choice on the path that's being tried. Its first `tried` options have been taken or ruled out.
data Fork { state: State, tried: Size = 0 }

// An option that fits the line, and where it leads.
data Move { option: Size, to: State }

// How a search of one form ended. One that ran out of patience hasn't ruled the form out.
type Outcome = found | ruled_out | out_of_patience

// Where a search goes from its latest fork.
type Turn = go_on(State) | no_options_left | out_of_patience

// A parser only holds working memory, which it reuses from line to line. `dead_ends` has the most
// rounds that were allowed when a state failed, since with fewer it would fail too. `hopeless` has
// the nodes and positions that fail with any quota. `patience` is how much more work may be wasted
// on this form before it needs a `guide`.
pub type Parser {
  path: List<Fork> = [],
  dead_ends: Map<State, Int> = Map(),
  hopeless: Set<(Size, Size)> = Set(),
  quotas: List<Quota> = [],
  quota_ids: Map<Quota, QuotaId> = Map(),
  patience: Int = 0,
  guide: Guide? = none,
}
  claim every quota in @quotas { no_quota_id <= quota.outer < @quotas.size }
  claim every _, id in @quota_ids { 0 <= id < @quotas.size }

pub fn Parser.new() -> Parser { Parser {} }

// Returns the earliest form that parses the whole line, and adds the choices that were made within
// it, from left to right.
pub fn Parser.parse(edit self, grammar: Grammar, line: [u8], edit choices: List<Size>) -> Size? {
  // The lines that were parsed before make no difference.
  claim match parse_alone(grammar, line) {
    some(parsed) => result == parsed.form and choices == old choices + parsed.choices
    none => result is none and choices == old choices
  }

  claim never panics
  claim terminates

  @reset()
  form = try @find_form(grammar, line)
  @add_choices(grammar, line, edit choices)
  form
}

pub spec data Parsed { form: Size, choices: List<Size> }

// How a line parses when it's the only one.
pub spec fn parse_alone(grammar: Grammar, line: [u8]) -> Parsed? {
  (form, path) = search_afresh(grammar, line) else return none
  Parsed { form, choices: path.flat_map(fork => fork.choices(grammar, line)) }
}

fn search_afresh(grammar: Grammar, line: [u8]) -> (Size, List<Fork>)? {
  claim never panics
  claim terminates

  var parser = Parser.new()
  form = try parser.find_form(grammar, line)
  (form, parser.path)
}

fn Parser.reset(edit self) {
  claim identical(self, Parser.new())

  @path.clear()
  @quotas.clear()
  @patience = 0
  @guide = none

  // To the prover, a Map that's been cleared isn't identical to a new one.
  @dead_ends = Map()
  @hopeless = Set()
  @quota_ids = Map()
}

fn Parser.find_form(edit self, grammar: Grammar, line: [u8]) -> Size? {
  proved require @path.is_empty(), @guide is none
  claim if result is some(form) {
    form < grammar.forms.size and @is_in(grammar, line) and @has_chosen()
  }

  // Each form's nodes come after those of the forms before it, and end with its start.
  var end: Size = 0
  for form, start in grammar.forms {
    first = end
    end = max(end, start + 1)

    // Most forms are ruled out by their first words, which is quicker than setting up a search.
    if grammar.nodes[start] is :wording(wording) and not line.starts_with(wording.text) { continue }

    if @parses_as(grammar, line, first, start) { return form }
  }

  none
}

// Whether the form whose nodes run from `first` to `start` parses the line, however hard that is to
// find out.
fn Parser.parses_as(edit self, grammar: Grammar, line: [u8], first: Size, start: Size) -> Bool {
  proved require start < grammar.nodes.size, @path.is_empty(), @guide is none
  claim @is_in(grammar, line) and if result { @has_chosen() } else { @path.is_empty() }
  claim @guide is none

  // An empty form has no nodes of its own, and starts at the end of the line.
  @patience = patience_for(max(start + 1 - first, 0), line.size)
  match @search_unguided(grammar, line, start) {
    :found => true
    :ruled_out => false
    :out_of_patience => @search_guided(grammar, line, first, start)
  }
}

// Enough to turn back a few times at each node and byte. A guide's memory grows with the square of
// the line's length, so on a long line the search may use about as much first.
fn patience_for(nodes: Size, bytes: Size) -> Int {
  nodes.saturating_mul(bytes).saturating_mul(4 + bytes / 4096).saturating_add(1000)
}

fn Parser.search_unguided(edit self, grammar: Grammar, line: [u8], start: Size) -> Outcome {
  proved require start < grammar.nodes.size, @is_in(grammar, line), @path.is_empty()
  claim @is_in(grammar, line) and @has_ended_with(result)

  loose = @search(grammar, line, start, :loose)
  if loose is not :found { return loose }

  // Strict readings are among the loose ones, so if the earliest of those is strict, it stands.
  if not @path.any(fork => fork.has_limits(grammar)) { return :found }
  @path.clear()
  @search(grammar, line, start, :strict)
}

fn Parser.search_guided(edit self, grammar: Grammar, line: [u8], first: Size, start: Size) -> Bool {
  proved require start < grammar.nodes.size
  claim @is_in(grammar, line) and if result { @has_chosen() } else { @path.is_empty() }

  @reset()
  @guide = Guide.new(grammar, line, first, start)
  outcome = @search(grammar, line, start, :strict)
  @guide = none
  match outcome {
    :found => true
    :ruled_out => false
    :out_of_patience => never
  }
}

fn Fork.has_limits(self, grammar: Grammar) -> Bool {
  :repeat(repeat) = grammar.nodes[@state.node] else return false
  Rigor.loose.applied_to(repeat.times) != repeat.times
}

// The choices that the option being tried stands for.
spec fn Fork.choices(self, grammar: Grammar, line: [u8]) -> List<Size> {
  some(:number(number)) = grammar.nodes.get(@state.node) else return [Size(max(@tried - 1, 0))]
  extra_width = Size.of(number.digits_by_width.size - @tried) else return []
  digits = line.slice(@state.at, @state.at + number.min_width + extra_width) else return []
  [extra_width] + digit_values(digits)
}

spec fn digit_values(digits: [u8]) -> List<Size> { digits.map(digit => Size(digit -% '0')) }

fn Parser.add_choices(self, grammar: Grammar, line: [u8], edit choices: List<Size>) {
  claim choices == old choices + @path.flat_map(fork => fork.choices(grammar, line))

  for fork in @path { fork.add_choices(grammar, line, edit choices) }
}

inline fn Fork.add_choices(self, grammar: Grammar, line: [u8], edit choices: List<Size>) {
  claim choices == old choices + @choices(grammar, line)

  :number(number) = grammar.nodes[@state.node] else return choices.push(@tried - 1)
  extra_width = number.digits_by_width.size - @tried
  choices.push(extra_width)
  digits = line[@state.at..][..number.min_width + extra_width]
  for digit in digits { choices.push(digit - '0') }
}

fn Parser.search(edit self, grammar: Grammar, line: [u8], start: Size, rigor: Rigor) -> Outcome {
  proved require start < grammar.nodes.size, @is_in(grammar, line), @path.is_empty()
  claim @is_in(grammar, line) and @has_ended_with(result)
  claim (@guide is none) == (old @guide is none)
  claim never panics

  var state = State { node: start, at: 0, quota: no_quota }
  loop {
    invariant @is_in(grammar, line) and @has_chosen() and state.is_in(grammar, line, @quotas.size)
    decreases @work(grammar, line) + Fork { state }.work(grammar, line)

    spec here = Fork { state }
    match grammar.nodes[state.node] {
      :end_of_line => if state.at == line.size { return :found }
      :wording(wording) => if line[state.at..].starts_with(wording.text) {
        state = state.advance(wording.next, wording.text.size)
        proof steps_use_up_work(here, 1, state, grammar, line)
        continue
      }
      :start_repeat(repeat) => if @may_finish(line, state) {
        if edit @guide is some(guide) {
          :repeat(head) = grammar.nodes[repeat.next] else never
          guide.set_goals(head, line, state.advance(repeat.next, 0))
        }

        state.quota = Quota.of(rigor.applied_to(repeat.times), @id_of(state.quota))
        state.node = repeat.next
        proof steps_use_up_work(here, 1, state, grammar, line)
        continue
      }
      :start_field(edge) | :end_field(edge) => {
        state.node = edge.next
        proof steps_use_up_work(here, 1, state, grammar, line)
        continue
      }
      :branch(_) | :names(_) | :number(_) | :repeat(_) => {
        if @may_finish(line, state) and not @is_dead_end(state) { @path.push(Fork { state }) }
      }
    }

    match @take_next_option(grammar, line, rigor) {
      :go_on(next) => state = next
      :no_options_left => return :ruled_out
      :out_of_patience => return :out_of_patience
    }
  }
}

// Takes the next option of the latest fork that has one left, and drops the forks after it.
fn Parser.take_next_option(edit self, grammar: Grammar, line: [u8], rigor: Rigor) -> Turn {
  proved require @is_in(grammar, line), every i in 0..@path.size - 1 { @path[i].tried > 0 }
  claim @is_in(grammar, line)
  claim match result {
    :go_on(next) => {
      @has_chosen()
        and next.is_in(grammar, line, @quotas.size)
        and @work(grammar, line) + Fork { state: next }.work(grammar, line)
          < (old self).work(grammar, line)
    }
    :no_options_left => @path.is_empty()
    :out_of_patience => @guide is none
  }

  claim never panics

  loop {
    invariant @is_in(grammar, line) and every i in 0..@path.size - 1 { @path[i].tried > 0 }
    invariant @work(grammar, line) <= (old self).work(grammar, line)

    if @patience < 0 and @guide is none { return :out_of_patience }
    Fork { state, tried } = @path.pop() else return :no_options_left
    move: Move? = match grammar.nodes[state.node] {
      :branch(branch) => {
        branch.targets.get(tried)
          .map(target => Move { option: tried, to: state.advance(target, 0) })
      }
      :names(names) => @next_name(names, line, state, tried)
      :number(number) => next_number(number, line, state, tried)
      :repeat(repeat) => @next_round(repeat, line, state, tried)
      :wording(_) | :start_repeat(_) | :start_field(_) | :end_field(_) | :end_of_line => never
    }

    // Only turning back uses up patience.
    if @guide is none and (tried > 0 or move is none) {
      @patience -= if grammar.nodes[state.node] is :names(names) { names.lengths.size } else { 1 }
    }

    if move is some(Move { option, to }) {
      prove Move { option, to }.follows(Fork { state, tried }, grammar, line, @quotas.size)
      proof steps_use_up_work(Fork { state, tried }, option + 1, to, grammar, line)
      @path.push(Fork { state, tried: option + 1 })
      return :go_on(to)
    }

    // If no option fitted at all, finding that again is quicker than remembering it.
    if tried > 0 { @add_dead_end(state, rigor) }
  }
}

fn Parser.add_dead_end(edit self, state: State, rigor: Rigor) {
  if rigor is :loose and state.quota.needed == 0 {
    @hopeless.add((state.node, state.at))
  } else {
    @dead_ends[state.without_allowance()] = state.quota.allowed
  }
}

fn Parser.is_dead_end(self, state: State) -> Bool {
  if not @hopeless.is_empty() and @hopeless.has((state.node, state.at)) { return true }
  if @dead_ends.is_empty() { return false }
  @dead_ends.get(state.without_allowance()) is some(allowed) and state.quota.allowed <= allowed
}

// Without a guide, any state may.
inline fn Parser.may_finish(self, line: [u8], state: State) -> Bool {
  @guide is not some(guide) or guide.can_finish(line, state)
}

fn Parser.next_name(self, names: Names, line: [u8], state: State, tried: Size) -> Move? {
  proved require are_positions(names.positions, names.list)
  proved require @guide is not some(guide) or names.next < guide.routes.size
  claim if result is some(Move { option, to }) {
    tried <= option < names.list.size
      and to.at == state.at + names.list[option].size
      and to.at <= line.size
      and to.node == names.next
      and to.quota == state.quota
  }

  var earliest = names.list.size
  for length in names.lengths {
    invariant if names.list.get(earliest) is some(name) {
      tried <= earliest and state.at + name.size <= line.size
    }

    word = line.slice(state.at, state.at + length) else continue
    position = names.positions.get(word) else continue

    // Each try looks up every length, so it's too slow to leave dead ends to be found one by one.
    if tried <= position < earliest and @may_finish(line, state.advance(names.next, length)) {
      earliest = position
    }
  }

  name = try names.list.get(earliest)
  Move { option: earliest, to: state.advance(names.next, name.size) }
}

// A number's options are its widths, from the widest down.
fn next_number(number: Number, line: [u8], state: State, tried: Size) -> Move? {
  claim if result is some(Move { option, to }) {
    tried <= option < number.digits_by_width.size
      and to.at == state.at + number.min_width + number.digits_by_width.size - 1 - option
      and to.at <= line.size
      and (every at in state.at..to.at { line[at].is_digit() })
      and to.node == number.next
      and to.quota == state.quota
  }

  max_width = number.min_width + number.digits_by_width.size - 1
  var value = 0, width = 0
  for done, byte in line[state.at..].first_items(max_width - tried) {
    invariant width == done
      and value >= 0
      and every at in state.at..state.at + width { line[at].is_digit() }

    if not byte.is_digit() { break }
    longer = i128(value) * 10 + (byte - '0')
    if longer > number.high { break }
    value = Int(longer)
    width += 1
  }

  if width < number.min_width or value < number.low { return none }
  Move { option: max_width - width, to: state.advance(number.next, width) }
}

fn Parser.next_round(self, repeat: Repeat, line: [u8], state: State, tried: Size) -> Move? {
  Quota { needed, allowed, outer } = state.quota
  if tried <= another_round and allowed > 0 {
    // Each round takes a byte or more. Forgetting a limit that's out of reach makes more states
    // equal.
    is_out_of_reach = allowed > line.size - state.at
    quota = Quota {
      needed: max(needed - 1, 0),
      allowed: if is_out_of_reach { unlimited } else { allowed - 1 },
      outer,
    }

    Move { option: another_round, to: State { ..state, node: repeat.body, quota } }
  } else if tried <= stop_repeating and needed == 0 {
    quota = if outer == no_quota_id { no_quota } else { @quotas[outer] }
    Move { option: stop_repeating, to: State { ..state, node: repeat.next, quota } }
  } else {
    none
  }
}

fn Parser.id_of(edit self, quota: Quota) -> QuotaId {
  proved require no_quota_id <= quota.outer < @quotas.size
  claim no_quota_id <= result < @quotas.size and @quotas.size >= old @quotas.size

  if quota == no_quota { return no_quota_id }
  id = @quota_ids.get_or_insert(quota, @quotas.size)
  if id == @quotas.size { @quotas.push(quota) }
  id
}

fn State.without_allowance(self) -> State {
  State { ..self, quota: Quota { ..@quota, allowed: 0 } }
}

fn State.advance(self, node: Size, bytes: Size) -> State { State { ..self, node, at: @at + bytes } }
