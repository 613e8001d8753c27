// Why a packet can only be read in one way.

part of packets

// Both transcripts could be read from the packet, and one of them is complete.
spec fn are_rivals(model: Model, told: Transcript, whole: Transcript, packet: [u8]) -> Bool {
  model.covers(whole.grammar)
    and identical(told.grammar, whole.grammar)
    and told.is_valid()
    and whole.is_complete()
    and interval_of(model, told).has(packet)
    and interval_of(model, whole).has(packet)
}

// They can't part ways, since the same answers lead to the same question, and the packet is in the
// share of only one of its options.
proof fn rivals_agree(model: Model, told: Transcript, whole: Transcript, packet: [u8]) {
  require are_rivals(model, told, whole, packet)
  decreases told.answers.size
  claim told.is_start_of(whole)

  if told.answers.last() is some(last) {
    earlier = told.earlier()
    starts_have_the_packet(model, earlier, told, packet)
    rivals_agree(model, earlier, whole, packet)
    replay.starts_lead_on(earlier, whole)
    next = whole.answers[earlier.answers.size]
    starts_have_the_packet(model, earlier.then(next), whole, packet)
    replay.one_question_is_due(earlier, last.question, next.question)
    answers_are_apart(model, earlier, last, next, packet)
  }
}

proof fn answers_are_apart(model: Model, told: Transcript, a: Answer, b: Answer, packet: [u8]) {
  spec interval = interval_of(model, told)

  require model.covers(told.grammar), told.allows(a), told.allows(b), a.question == b.question
  require after_answer(interval, model, told, a).has(packet)
  require after_answer(interval, model, told, b).has(packet)

  claim a == b

  if a.option != b.option {
    lower = min(a.option, b.option) - a.question.first
    higher = max(a.option, b.option) - a.question.first
    range_coder.shares_are_apart(
      interval,
      shares_of(model, told, a.question),
      lower,
      higher,
      packet,
    )
  }
}

proof fn starts_have_the_packet(model: Model, start: Transcript, whole: Transcript, packet: [u8]) {
  require start.is_start_of(whole), interval_of(model, whole).has(packet)
  decreases whole.answers.size
  claim interval_of(model, start).has(packet)

  if start.answers.size < whole.answers.size {
    Answer { question, option } = whole.answers[whole.answers.size - 1]
    before = interval_of(model, whole.earlier())
    if not question.has_one_answer() {
      shares = shares_of(model, whole.earlier(), question)
      range_coder.shares_are_inside(before, shares, option - question.first, packet)
    }

    starts_have_the_packet(model, start, whole.earlier(), packet)
  }
}

spec fn leads_to(
  model: Model,
  told: Transcript,
  packet: [u8],
  message: [u8],
  block: Block,
) -> Bool {
  told.message().size <= message.size
    and not is_dead_end(model, told, packet)
    and (not told.is_complete()
      or (told.message() == message and interval_of(model, told).ends_as(packet, block)))
}

// However far a reader has got in a real packet, it's on its way to that packet's message.
proof fn readers_stay_on_course(
  model: Model,
  told: Transcript,
  packet: [u8],
  message: [u8],
  block: Block,
) {
  require model.covers(told.grammar), carries(told.grammar, model, packet, message, block)
  require told.is_valid(), interval_of(model, told).has(packet)

  claim leads_to(model, told, packet, message, block)

  prove every whole: Transcript {
    if is_sent_as(told.grammar, model, whole, packet, block) {
      told.message().size <= whole.message().size
        and not is_dead_end(model, told, packet)
        and (identical(told, whole) or not told.is_complete())
    }
  } by {
    range_coder.endings_stay_inside(interval_of(model, whole), packet, packet, block)
    rivals_agree(model, told, whole, packet)
    replay.starts_lead_on(told, whole)
    if told.answers.size < whole.answers.size {
      starts_have_the_packet(model, told.then(whole.answers[told.answers.size]), whole, packet)
    }
  }
}

// The same, wherever a replay has left its reader.
proof fn Reader.is_on_course(self, grammar: Grammar, block: Block) {
  spec told = @transcript(grammar)
  spec packet = @decoder.packet

  require @model.covers(grammar), told.is_valid(), interval_of(@model, told).has(packet)

  claim every sent: List<u8> {
    if carries(grammar, @model, packet, sent, block) { leads_to(@model, told, packet, sent, block) }
  } by {
    readers_stay_on_course(@model, told, packet, sent, block)
  }
}

// Cutting a packet short, or adding to it, can't make its message seem longer than it is.
pub proof fn spoiling_adds_no_length(
  grammar: Grammar,
  model: Model,
  packet: [u8],
  message: [u8],
  block: Block,
  arrived: [u8],
  max_size: Size,
) {
  require model.covers(grammar), carries(grammar, model, packet, message, block)
  require arrived.is_prefix_of(packet) or packet.is_prefix_of(arrived)
  claim if starts_too_long(grammar, model, arrived, max_size) { message.size > max_size }

  spec longer = if arrived.size < packet.size { packet } else { arrived }
  prove every told: Transcript {
    every whole: Transcript {
      if identical(told.grammar, grammar)
          and told.is_valid()
          and interval_of(model, told).has(arrived)
          and is_sent_as(grammar, model, whole, packet, block) {
        told.message().size <= whole.message().size
      }
    }
  } by {
    range_coder.longer_packets_stay_inside(interval_of(model, told), arrived, longer)
    range_coder.endings_stay_inside(interval_of(model, whole), packet, longer, block)
    rivals_agree(model, told, whole, longer)
    replay.starts_lead_on(told, whole)
  }
}

// A packet says the same once it's filled out.
pub proof fn filling_keeps_the_message(
  grammar: Grammar,
  model: Model,
  usual: [u8],
  filled: [u8],
  message: Str,
  block: Block,
) {
  require carries(grammar, model, usual, message, block: 1)
  require is_sent_line_by_line(grammar, model, usual, message, block: 1)
  require range_coder.fills_out(filled, usual, block)

  claim carries(grammar, model, filled, message, block)
  claim is_sent_line_by_line(grammar, model, filled, message, block)

  // Zeros at its end don't change a fraction, so it ends in the same interval.
  prove every told: Transcript {
    if is_sent_as(grammar, model, told, usual, block: 1) {
      is_sent_as(grammar, model, told, filled, block)
    }
  }
}

// No packet is the start of a longer one.
pub proof fn no_packet_starts_another(
  grammar: Grammar,
  model: Model,
  packet: [u8],
  longer: [u8],
  block: Block,
) {
  require model.covers(grammar), packet.is_prefix_of(longer), packet.size < longer.size
  claim every a: List<u8> {
    every b: List<u8> {
      not (carries(grammar, model, packet, a, block) and carries(grammar, model, longer, b, block))
    }
  }

  prove every short: Transcript {
    every long: Transcript {
      if is_sent_as(grammar, model, short, packet, block)
          and is_sent_as(grammar, model, long, longer, block) {
        packet.size == longer.size
      }
    }
  } by {
    range_coder.endings_stay_inside(interval_of(model, short), packet, longer, block)
    rivals_agree(model, short, long, longer)
    replay.starts_lead_on(short, long)
  }
}

// Nothing can follow a usual packet but its own filling.
pub proof fn only_zeros_follow_a_packet(
  grammar: Grammar,
  model: Model,
  usual: [u8],
  longer: [u8],
  block: Block,
) {
  require model.covers(grammar), usual.is_prefix_of(longer)
  claim every a: List<u8> {
    every b: List<u8> {
      if carries(grammar, model, usual, a, block: 1) and carries(grammar, model, longer, b, block) {
        range_coder.fills_out(longer, usual, block)
      }
    }
  }

  prove every short: Transcript {
    every long: Transcript {
      if is_sent_as(grammar, model, short, usual, block: 1)
          and is_sent_as(grammar, model, long, longer, block) {
        range_coder.fills_out(longer, usual, block)
      }
    }
  } by {
    range_coder.endings_stay_inside(interval_of(model, short), usual, longer, block: 1)
    rivals_agree(model, short, long, longer)
    replay.starts_lead_on(short, long)
  }
}
