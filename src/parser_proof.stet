// Why the search stays in bounds, and why it ends.

part of parser

spec fn State.is_in(self, grammar: Grammar, line: [u8], quotas: Int) -> Bool {
  @node < grammar.nodes.size and @at <= line.size and no_quota_id <= @quota.outer < quotas
}

// The fork is at a choice, and if it's trying a number, then the line has those digits.
spec fn Fork.is_choice(self, grammar: Grammar, line: [u8]) -> Bool {
  node = grammar.nodes.get(@state.node) else return false
  :number(number) = node else return node is :branch(_) | :names(_) | :repeat(_)
  end = @state.at + number.min_width + number.digits_by_width.size - @tried
  @tried == 0
    or (@tried <= number.digits_by_width.size
      and end <= line.size
      and every at in @state.at..end { line[at].is_digit() })
}

spec fn Parser.is_in(self, grammar: Grammar, line: [u8]) -> Bool {
  (@guide is not some(guide) or guide.fits(grammar)) and every fork in @path {
    fork.state.is_in(grammar, line, @quotas.size) and fork.is_choice(grammar, line)
  }
}

spec fn Parser.has_chosen(self) -> Bool {
  every fork in @path { fork.tried > 0 }
}

spec fn Parser.has_ended_with(self, outcome: Outcome) -> Bool {
  match outcome {
    :found => @has_chosen()
    :ruled_out => @path.is_empty()
    :out_of_patience => @guide is none
  }
}

// The move is an option that the fork hasn't tried, and brings the search nearer to its end.
spec fn Move.follows(self, fork: Fork, grammar: Grammar, line: [u8], quotas: Int) -> Bool {
  fork.tried <= @option < max_tries
    and Fork { ..fork, tried: @option + 1 }.is_choice(grammar, line)
    and @to.is_in(grammar, line, quotas)
    and @to.rank(grammar, line).is_below(fork.state.rank(grammar, line))
}

// A step takes a byte, or starts a round that owes one, or else goes to an earlier node.
spec data Rank { bytes: Int, levels: Int, node: Int }

spec fn Rank.is_below(self, other: Rank) -> Bool {
  if @bytes != other.bytes { return @bytes < other.bytes }
  if @levels != other.levels { @levels < other.levels } else { @node < other.node }
}

spec fn State.rank(self, grammar: Grammar, line: [u8]) -> Rank {
  Rank { bytes: line.size - @at, levels: @levels_to_go(grammar), node: @node }
}

spec fn State.levels_to_go(self, grammar: Grammar) -> Int {
  claim 0 <= result <= grammar.nodes.size + 1

  node = grammar.nodes.get(@node) else return 0
  nesting = grammar.nesting[if node is :repeat(repeat) { repeat.next } else { @node }]
  must_write = nesting.must_write or (node is :repeat(_) and @quota.needed > 0)
  if must_write { grammar.nodes.size - nesting.depth } else { grammar.nodes.size + 1 }
}

const max_tries = 1 << 56

// A bound on the steps that a search from this state can take. It's huge, and only shows that
// there is one.
spec fn State.work(self, grammar: Grammar, line: [u8]) -> Int {
  opaque

  claim result >= 1

  (max_tries + 2).power(@rank(grammar, line).number(grammar.nodes.size + 2))
}

spec fn Rank.number(self, base: Int) -> Int { (@bytes * base + @levels) * base + @node }

spec fn Fork.work(self, grammar: Grammar, line: [u8]) -> Int {
  opaque

  claim result >= 1

  (max_tries - @tried) * @state.work(grammar, line) + 1
}

spec fn Parser.work(self, grammar: Grammar, line: [u8]) -> Int {
  @path.sum(fork => fork.work(grammar, line))
}

// Taking an option leaves less to do, even counting all that lies beyond it.
proof fn steps_use_up_work(fork: Fork, tried: Size, to: State, grammar: Grammar, line: [u8]) {
  require fork.tried < tried, fork.state.node < grammar.nodes.size, to.node < grammar.nodes.size
  require to.at <= line.size, to.rank(grammar, line).is_below(fork.state.rank(grammar, line))
  claim Fork { ..fork, tried }.work(grammar, line) + Fork { state: to }.work(grammar, line)
    < fork.work(grammar, line)

  base = grammar.nodes.size + 2
  powers_grow(to.rank(grammar, line).number(base), fork.state.rank(grammar, line).number(base))
}

proof fn powers_grow(low: Int, high: Int) {
  require 0 <= low < high
  decreases high
  claim (max_tries + 2) * (max_tries + 2).power(low) <= (max_tries + 2).power(high)

  if low + 1 < high { powers_grow(low, high - 1) }
}
