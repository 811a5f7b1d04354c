// Thirty pupils fetch nearly the same five lessons, over a line that loses one message in fifty.

import nevertwice { Receiver, Sender }
import random { Rng }

const pupils = 30
const lessons = 5
const history_size = 1 << 20
const words: List<Text> = ["agua", "altiplano", "cerro", "lago", "llama", "papa", "quinua", "sol"]

// Both ends of the link, and the line between them.
unique type Link {
  town: Sender,
  school: Receiver,
  rng: Rng,
  frame_bytes: Int = 0,
  feedback_bytes: Int = 0,
  lost: Int = 0,
  delivered: List<List<u8>> = [],
}

fn Link.is_lost(edit self) -> Bool {
  is_lost = @rng.chance(0.02)
  @lost += Int(is_lost)
  is_lost
}

fn Link.carry_frame(edit self, frame: [u8]) {
  @frame_bytes += frame.size
  if @is_lost() { return }

  // A frame that gives no packet is as good as lost. If it's needed, it shows up as a gap.
  packet = @school.decode(frame) catch _ { return }
  if not packet.is_empty() { @delivered.push(packet) }
}

fn Link.carry_feedback(edit self, feedback: [u8]) {
  @feedback_bytes += feedback.size
  if @is_lost() { return }

  // Feedback that's refused does no harm. A packet that has left the history just stays lost.
  frames = @town.handle_feedback(feedback) catch _ { return }
  for frame in frames { @carry_frame(frame) }
}

// A real program does this on a timer, about once for each round trip.
fn Link.catch_up(edit self) {
  // A loss only shows as a gap once a later frame arrives, and an empty packet's will do.
  @carry_frame(@town.encode([]))
  for gap in @school.gaps() { @carry_feedback(@school.request(gap)) }
  @carry_feedback(@school.report())
}

// Returns a lesson as one pupil sees it, with their own number and marks.
fn page(lesson: Int, pupil: Int) -> Text {
  var rng = random.new(lesson), html = "<h1>Lección {lesson}</h1><p>Hola, estudiante {pupil}</p>"
  for exercise in 1..=10 {
    html.add("<p>")
    for _ in 0..600 { html.add("{words[rng.below(words.size)]} ") }
    html.add("</p><p>Tu nota: {pupil * exercise % 101}</p>")
  }

  html
}

fn main() {
  // A real sender takes a random session, such as u32(Random.below(1 << 32)).
  var link = Link {
    town: Sender.new(1, history_size),
    school: Receiver.new(history_size),
    rng: random.new(2027),
  }

  var sent = List<List<u8>>()
  for lesson in 1..=lessons {
    for pupil in 1..=pupils {
      // Each pupil's connection cuts the page at different places.
      for packet in page(lesson, pupil).bytes.chunks(1460 - 17 * pupil) {
        link.carry_frame(link.town.encode(packet))
        sent.push(copy packet)
        if sent.size % 16 == 0 { link.catch_up() }
      }
    }
  }

  // The timer goes on for a while after the last packet.
  for _ in 0..5 { link.catch_up() }

  page_bytes = sent.sum(packet => packet.size)
  verdict = if link.delivered.sorted() == sent.sorted() { "Each" } else { "NOT each" }
  Console.print("The pupils fetched {page_bytes.with_commas()} bytes.")
  Console.print(
    "The line carried {link.frame_bytes.with_commas()}, and {link.feedback_bytes.with_commas()} back."
  )
  Console.print("It lost {link.lost} messages.")
  Console.print("{verdict} of the {sent.size.with_commas()} packets arrived once, byte for byte.")
}
