// Takes the receiver's messages. It acts on a report here, and leaves a request to answers.stet.

part of sender

// Acts on a report or a request from the receiver, and returns any frames to send in answer.
// An answer is at most 65,536 bytes, or one frame. Feedback that's out of date, or is for another
// session, is ignored.
pub fn Sender.handle_feedback(edit self, feedback: [u8]) -> List<List<u8>> fails BadFeedback {
  claim never panics
  claim terminates

  claim if wire.open(feedback) is none { fails :damaged and identical(self, old self) }

  // A position is only confirmed by an undamaged report of this session that lists it.
  claim every position: Position {
    if @confirmed.has(position) and not (old @confirmed).has(position) {
      wire.open(feedback) is some(message)
        and message.header.kind == :report
        and message.header.session == @session
        and Report.parse(message) is some(report)
        and report.lists(position)
    }
  }

  claim identical(@history, old @history) and identical(@boundaries, old @boundaries)
  claim @session == old @session
  claim identical(@transcript, old @transcript)

  // Whatever the feedback says, each frame that's returned is a packet as it was first sent.
  claim if succeeds {
    every frame in result { @is_resent(frame) }
  }

  // No feedback can flood the line.
  claim if succeeds {
    result.size == 1 or result.sum(frame => frame.size) <= 65_536
  }

  // A request gets as many of the packets that it asks for as fit, if any of them is left.
  claim if wire.open(feedback) is some(message)
      and message.header.kind == :request
      and message.header.session == @session
      and Request.parse(message) is some(asked)
      and asked.wanted.start <= @history.end {
    wanted = asked.wanted
    if succeeds {
      @answers(wanted, result) and keep_to(asked, result)
    } else {
      fails :overwritten and @answers(wanted, []) and wanted.start < @history.window().start
    }
  }

  message = wire.open(feedback) else fail :damaged
  if not wire.is_feedback(message.header.kind) { fail :damaged }
  if message.header.session != @session { return [] }
  if message.header.position > @history.end { fail :never_sent }
  if message.header.kind == :request { return @resend(Request.parse(message) else fail :damaged) }

  @confirm(Report.parse(message) else fail :damaged)
  []
}

// Takes a report's word for what the receiver holds, unless a later one has already come.
fn Sender.confirm(edit self, report: Report) {
  claim every position: Position {
    if @confirmed.has(position) { (old @confirmed).has(position) or report.lists(position) }
  }

  if report.bounds.end < @reported_end { return }
  @reported_end = report.bounds.end
  @flows.forget_until(@reported_end)
  @agenda.note_report()
  @reach = min(@history.size, report.history_size)

  // The report replaces what was known of the part that it lists, since a receiver that has
  // restarted holds less than it once confirmed.
  listed_from = report.latest.first()?.start else report.bounds.start
  @confirmed.keep_within(Span { start: report.bounds.start, end: listed_from })
  for span in report.latest { @confirmed.add(span) }
}
