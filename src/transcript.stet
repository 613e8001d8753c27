// What a list of answers means: the message that they make, and the question that comes next.
// `replay` is proved to follow this, so the same answers always lead it to the same questions.

part of replay

pub data Answer { question: Question, option: Size }

// A field has ended, and this is its text.
pub spec data Setting { field: FieldId, text: List<u8> }

// The answers that a replay has had so far.
pub spec data Transcript { grammar: Grammar, answers: List<Answer> = [] }

// Each answer was to the question that was due, and was one of its options.
pub spec fn Transcript.is_valid(self) -> Bool {
  decreases @answers.size

  last = @answers.last() else return true
  @earlier().is_valid() and @earlier().allows(last)
}

pub spec fn Transcript.allows(self, answer: Answer) -> Bool {
  @asks(answer.question) and answer.question.first <= answer.option <= answer.question.last
}

pub spec fn Transcript.asks(self, question: Question) -> Bool {
  @progress().asks(@grammar, question) and question.fits(@grammar)
}

// No more answers are due.
pub spec fn Transcript.is_complete(self) -> Bool { @is_valid() and @progress().stage is :done }

pub spec fn Transcript.tells(self, message: [u8]) -> Bool {
  @is_complete() and @message() == message
}

pub spec fn Transcript.message(self) -> [u8] { @progress().message }

// The fields that have ended so far, in order.
pub spec fn Transcript.settings(self) -> [Setting] { @progress().settings }

pub spec fn Transcript.then(self, answer: Answer) -> Transcript {
  Transcript { grammar: @grammar, answers: @answers + [answer] }
}

pub spec fn Transcript.earlier(self) -> Transcript {
  Transcript { grammar: @grammar, answers: @answers[..max(@answers.size - 1, 0)] }
}

pub spec fn Transcript.is_start_of(self, whole: Transcript) -> Bool {
  identical(@grammar, whole.grammar) and @answers.is_prefix_of(whole.answers)
}

spec fn Transcript.progress(self) -> Progress {
  decreases @answers.size

  last = @answers.last() else return Progress {}
  @earlier().progress().after(@grammar, last.option)
}

// The start of a valid transcript is either all of it, or is waiting for its next answer.
pub proof fn starts_lead_on(start: Transcript, whole: Transcript) {
  require start.is_start_of(whole), whole.is_valid()
  decreases whole.answers.size
  claim start.is_valid() and start.message().size <= whole.message().size
  claim if whole.answers.get(start.answers.size) is some(next) {
    start.allows(next) and not start.is_complete()
  } else {
    identical(start, whole)
  }

  if start.answers.size < whole.answers.size { starts_lead_on(start, whole.earlier()) }
}

pub proof fn one_question_is_due(told: Transcript, a: Question, b: Question) {
  require told.asks(a), told.asks(b)
  claim a == b
}

// `kind` and `ending` are the latest that were chosen.
spec data Progress {
  stage: Stage = :kind,
  message: List<u8> = [],
  settings: List<Setting> = [],
  kind: Int = no_line,
  ending: Ending = :missing,
}

// What's asked next.
spec type Stage =
  | kind
  | is_verbatim
  | plain_byte(Bool, RecentBytes)
  | node(Place)
  | digit(Spelling)
  | ending
  | done

spec data Place { node: Int, rounds: List<Size> = [], starts: List<Int> = [] }

// A number whose first digits make `value`, and whose other digits are `left`.
spec data Spelling { left: List<grammar.Digit>, value: Int, next: Place }

spec fn Progress.asks(self, grammar: Grammar, question: Question) -> Bool {
  match @stage {
    :kind => question.is_about(kind_site, @kind, 0, grammar.forms.size + 1)
    :is_verbatim => question.is_about(is_verbatim_site, 0, 0, 1)
    :plain_byte(true, _) => question.is_about(verbatim_byte_site, 0, 0, 255)
    :plain_byte(false, recent) => question.is_about(plain_byte_site, recent.both, 0, 255)
    :node(place) => place.asks(grammar, question)
    :digit(spelling) => spelling.asks(question)
    :ending => question.is_about(ending_site, @kind * 3 + Int(@ending), 0, 2)
    :done => false
  }
}

spec fn Place.asks(self, grammar: Grammar, question: Question) -> Bool {
  node = grammar.nodes.get(@node) else return false
  match node {
    :branch(branch) => question.is_about(branch.site, 0, 0, branch.targets.size - 1)
    :names(names) => question.is_about(names.site, 0, 0, names.list.size - 1)
    :number(number) => question.is_about(number.site, 0, 0, number.digits_by_width.size - 1)
    :repeat(repeat) => {
      made = @rounds.last() else return false
      first = if repeat.times.max == made { stop_repeating } else { another_round }
      last = if made < repeat.times.min { another_round } else { stop_repeating }
      question.is_about(repeat.site, min(made, round_contexts - 1), first, last)
    }
    :wording(_) | :start_repeat(_) | :start_field(_) | :end_field(_) | :end_of_line => false
  }
}

spec fn Spelling.asks(self, question: Question) -> Bool {
  digit = @left.first() else return false
  first = max(digit.low - @value * 10, 0)
  last = min(digit.high - @value * 10, 9)
  question.is_about(digit.site, @value % digit_contexts, first, last)
}

spec fn Question.is_about(self, site: Int, context: Int, first: Int, last: Int) -> Bool {
  @site == site and @context == context and @first == first and @last == last
}

// Where an answer leads. One that isn't among the options changes nothing.
spec fn Progress.after(self, grammar: Grammar, option: Size) -> Progress {
  claim result.message.size >= @message.size

  match @stage {
    :kind => {
      line = Progress { ..self, kind: option }
      if option == no_line { return line.at(:done) }
      if option == plain_line { return line.at(:is_verbatim) }
      start = grammar.forms.get(option - first_form) else return self
      line.walk(grammar, Place { node: start })
    }
    :is_verbatim => @at(:plain_byte(option == 1, RecentBytes {}))
    :plain_byte(is_verbatim, recent) => {
      byte = u8.of(option) else return self
      if byte == end_of_plain_line { return @at(:ending) }
      @write([byte]).at(:plain_byte(is_verbatim, RecentBytes { both: (recent.both <<% 8) | byte }))
    }
    :node(place) => @choose(grammar, place, option)
    :digit(Spelling { left, value, next }) => {
      if option > 9 or left.is_empty() { return self }
      @write(['0' + u8(option)])
        .spell(grammar, Spelling { left: left[1..], value: value * 10 + option, next })
    }
    :ending => {
      ending = Ending.all.get(option) else return self
      Progress { ..@write(ending.spelling), ending }.at(
        if ending is :missing { :done } else { :kind }
      )
    }
    :done => self
  }
}

spec fn Progress.choose(self, grammar: Grammar, place: Place, option: Size) -> Progress {
  claim result.message.size >= @message.size

  node = grammar.nodes.get(place.node) else return self
  match node {
    :branch(branch) => {
      target = branch.targets.get(option) else return self
      @walk(grammar, Place { ..place, node: target })
    }
    :names(names) => {
      name = names.list.get(option) else return self
      @write(name).walk(grammar, Place { ..place, node: names.next })
    }
    :number(number) => {
      left = number.digits_by_width.get(option) else return self
      @spell(grammar, Spelling { left, value: 0, next: Place { ..place, node: number.next } })
    }
    :repeat(repeat) => {
      made = place.rounds.last() else return self
      outer = place.rounds[..place.rounds.size - 1]
      if option == stop_repeating {
        return @walk(grammar, Place { ..place, node: repeat.next, rounds: outer })
      }

      now_made = Size.of(made + 1) else return self
      @walk(grammar, Place { ..place, node: repeat.body, rounds: outer + [now_made] })
    }
    :wording(_) | :start_repeat(_) | :start_field(_) | :end_field(_) | :end_of_line => self
  }
}

// Goes on to the next choice. So fixed wording is written without any question being asked.
spec fn Progress.walk(self, grammar: Grammar, place: Place) -> Progress {
  decreases place.node
  claim result.message.size >= @message.size and result.kind == @kind and result.ending == @ending

  node = grammar.nodes.get(place.node) else return @at(:node(place))
  match node {
    :wording(wording) => @write(wording.text).walk(grammar, Place { ..place, node: wording.next })
    :start_repeat(start) => {
      @walk(grammar, Place { ..place, node: start.next, rounds: place.rounds + [0] })
    }
    :start_field(start) => {
      @walk(grammar, Place { ..place, node: start.next, starts: place.starts + [@message.size] })
    }
    :end_field(end) => {
      text = @message.slice(place.starts.last() else 0, @message.size) else []
      outer = place.starts[..max(place.starts.size - 1, 0)]
      @set(Setting { field: end.field, text })
        .walk(grammar, Place { ..place, node: end.next, starts: outer })
    }
    :end_of_line => @at(:ending)
    :branch(_) | :names(_) | :number(_) | :repeat(_) => @at(:node(place))
  }
}

spec fn Progress.spell(self, grammar: Grammar, spelling: Spelling) -> Progress {
  if spelling.left.is_empty() { @walk(grammar, spelling.next) } else { @at(:digit(spelling)) }
}

spec fn Progress.write(self, bytes: [u8]) -> Progress {
  Progress { ..self, message: @message + bytes }
}

spec fn Progress.set(self, setting: Setting) -> Progress {
  Progress { ..self, settings: @settings + [setting] }
}

spec fn Progress.at(self, stage: Stage) -> Progress { Progress { ..self, stage } }

spec fn Progress.place(self) -> Place {
  if @stage is :node(place) { place } else { Place { node: 0 } }
}

proof fn a_walk_sets_the_stage(progress: Progress, grammar: Grammar, place: Place) {
  about progress.walk(grammar, place)

  decreases place.node

  claim progress.walk(grammar, place) == progress.at(:kind).walk(grammar, place)
}

// A byte will be written before the innermost round that's under way can end.
spec fn Place.must_write(self, grammar: Grammar) -> Bool {
  require 0 <= @node < grammar.nodes.size

  :repeat(repeat) = grammar.nodes[@node] else return grammar.nesting[@node].must_write
  @rounds.last() == 0 and (repeat.times.min > 0 or grammar.nesting[repeat.next].must_write)
}

// Starting a round owes a byte, and until that's written a walk can only start deeper ones.
spec fn Place.levels_to_go(self, grammar: Grammar) -> Int {
  require 0 <= @node < grammar.nodes.size

  if not @must_write(grammar) { return grammar.nodes.size + 1 }
  grammar.nodes.size - @rounds.size + Int(grammar.nodes[@node] is :repeat(_))
}
