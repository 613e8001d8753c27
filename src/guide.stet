// Tells a search exactly which states can still finish the line, so that it never has to turn back.
//
// Each node gets one table of where it can lead within a round of its own repeat. The tables don't
// depend on the repeats further out, so nesting only adds to the work. Those repeats only decide
// the goals, which are the places where a round may end. As in hops.stet, a place is the number of
// bytes after it.

part of parser

// `routes` has one for each of the grammar's nodes. A repeat has `goals` for the latest time that
// it was started, and so does the end of the line.
type Guide { routes: List<Route>, goals: List<Goals> }
  claim @goals.size == @routes.size and every route in @routes { route.end < @routes.size }

spec fn Guide.fits(self, grammar: Grammar) -> Bool { @routes.size == grammar.nodes.size }

// Every grammar's first node is the end of the line.
const line_end = 0

// The hops from a node to `end`, which is the innermost repeat's node or else the end of the line.
// A repeat's own node also has the hops of one round, reversed.
data Route { end: Size = line_end, hops: Hops = Hops {}, round_back: Hops = Hops {} }

// The places from which a repeat, and then the rest of the line, can be finished. `by_allowed[i]`
// is for when it needs no more rounds and allows i, and the last is for any higher number too.
// `by_needed[i]` is for when it needs i + 1.
data Goals { by_allowed: List<BitSet> = [], by_needed: List<BitSet> = [] }

// Makes a guide to the form whose nodes are those from `first` to `start`.
fn Guide.new(grammar: Grammar, line: [u8], first: Size, start: Size) -> Guide {
  proved require start < grammar.nodes.size
  claim result.fits(grammar)

  var guide = Guide {
    routes: List.filled(grammar.nodes.size, Route {}),
    goals: List.filled(grammar.nodes.size, Goals {}),
  }

  guide.routes[line_end].hops = Hops { rows: [BitSet.of([0])] }
  guide.goals[line_end].by_allowed = [BitSet.of([0])]
  for node in first..start + 1 { guide.add_route(grammar, line, node) }

  guide
}

// A node's route is made from those of earlier nodes.
fn Guide.add_route(edit self, grammar: Grammar, line: [u8], node: Size) {
  proved require @fits(grammar), node < grammar.nodes.size
  claim @fits(grammar)

  @routes[node] = match grammar.nodes[node] {
    :end_of_line => return
    :wording(wording) => @routes[wording.next].after(line, (rest, edit taken) => {
      if rest.starts_with(wording.text) { taken.push(wording.text.size) }
    })
    :names(names) => @routes[names.next].after(line, (rest, edit taken) => {
      for length in names.lengths {
        if length <= rest.size and names.positions.has(rest[..length]) { taken.push(length) }
      }
    })
    :number(number) => @routes[number.next].after(line, (rest, edit taken) => {
      for tried in 0..number.digits_by_width.size {
        move = next_number(number, rest, State { node, at: 0, quota: no_quota }, tried) else break
        if move.option == tried { taken.push(move.to.at) }
      }
    })
    :branch(branch) => {
      var hops = Hops { rows: List.filled(line.size + 1, BitSet.new()) }
      for target in branch.targets {
        for place in 0..hops.rows.size {
          @routes[target].hops.add_ends(place, edit hops.rows[place])
        }
      }

      Route { end: @routes[branch.targets[0]].end, hops }
    }
    :repeat(_) => Route { end: node, hops: Hops.staying(line.size + 1) }
    :start_repeat(start) => {
      :repeat(repeat) = grammar.nodes[start.next] else never
      @routes[start.next].round_back = @routes[repeat.body].hops.reversed()
      @route_through(start.next, repeat, line)
    }
    :start_field(edge) | :end_field(edge) => @routes[edge.next]
  }
}

// The route that takes some bytes first. `add_lengths` lists how many can be taken from a text.
fn Route.after(self, line: [u8], add_lengths: fn([u8], edit List<Size>)) -> Route {
  var hops = Hops {}, lengths = List<Size>()
  for place in 0..=line.size {
    var ends = BitSet.new()
    lengths.clear()
    add_lengths(line[line.size - place..], edit lengths)
    for length in lengths { @hops.add_ends(place - length, edit ends) }
    hops.rows.push(ends)
  }

  Route { end: @end, hops }
}

// The route from a repeat's start. `head` is its own node.
fn Guide.route_through(self, head: Size, repeat: Repeat, line: [u8]) -> Route {
  proved require head < @routes.size, repeat.body < @routes.size, repeat.next < @routes.size

  next = @routes[repeat.next]
  if next.end != line_end {
    hops = @routes[repeat.body].hops.repeated_before(repeat.times, next.hops)
    return Route { end: next.end, hops }
  }

  // An outermost repeat's route can only lead to one place, and working back from it is quicker.
  goals = @goals_of(repeat, line, State { node: head, at: 0, quota: no_quota })
  starts = goals.of(Quota.of(repeat.times, no_quota_id)) else return Route {}
  rows = List.filled_by(line.size + 1, place => {
    if starts.has(place) { BitSet.of([0]) } else { BitSet.new() }
  })

  Route { end: line_end, hops: Hops { rows } }
}

// Whether the rest of the line parses from this state. Its repeats' goals must have been set.
fn Guide.can_finish(self, line: [u8], state: State) -> Bool {
  proved require state.node < @routes.size, state.at <= line.size

  route = @routes[state.node]
  @goals[route.end].of(state.quota) is some(places)
    and route.hops.leads_to_any(line.size - state.at, places)
}

// Sets the goals of a repeat that's about to start. `state` has the repeat's own node, and the
// quota of the repeat around it.
fn Guide.set_goals(edit self, repeat: Repeat, line: [u8], state: State) {
  proved require state.node < @routes.size, repeat.next < @routes.size, state.at <= line.size
  claim @routes.size == old @routes.size

  @goals[state.node] = @goals_of(repeat, line, state)
}

fn Guide.goals_of(self, repeat: Repeat, line: [u8], state: State) -> Goals {
  proved require state.node < @routes.size, repeat.next < @routes.size, state.at <= line.size

  var exits = BitSet.new()
  for at in state.at..=line.size {
    if @can_finish(line, State { ..state, node: repeat.next, at }) { exits.add(line.size - at) }
  }

  Goals.new(exits, @routes[state.node].round_back, repeat.times, line.size - state.at)
}

// Works back from the places where the repeat may stop, a round at a time. Each round takes a byte
// or more, so the nth can only end n or more bytes after `start`.
fn Goals.new(exits: BitSet, round_back: Hops, times: Times, start: Size) -> Goals {
  var goals = Goals { by_allowed: [exits] }, reached = copy exits, newest = copy exits
  for _ in times.min..(times.max else unlimited) {
    newest = round_back.ends_from(newest, highest: start - 1)
    newest.remove_all(reached)
    if newest.is_empty() { break }
    reached.add_all(newest)
    goals.by_allowed.push(reached)
  }

  for round in reverse 1..=times.min {
    reached = round_back.ends_from(reached, highest: start - round)
    if reached.is_empty() { break }
    goals.by_needed.push(reached)
  }

  goals
}

fn Goals.of(self, quota: Quota) -> read BitSet? {
  if quota.needed > 0 { return @by_needed.get(quota.needed - 1) }
  @by_allowed.get(min(quota.allowed, @by_allowed.size - 1))
}
