// A pair of link endpoints that replace byte runs already carried with short references.

pub module

// Every index and sum in the package has to be proved safe, so nothing on the line can crash it.
must only panic explicitly

import ./link/flows
import ./link/history
import ./link/receiver
import ./link/room
import ./link/sender
import ./link/spans
import ./link/wire

// Where a byte is in the stream.
pub type Position = spans.Position

// Turns packets into frames.
pub type Sender = sender.Sender

// Turns frames back into packets.
pub type Receiver = receiver.Receiver

// How many bytes an end remembers: a power of two from 1 KiB to 4 GiB.
pub type HistorySize = history.HistorySize

// How many bytes of packets may wait for a report, and for how long.
pub type WaitingRoom = room.WaitingRoom

// A length of time.
pub type Milliseconds = room.Milliseconds

// A number for packets that have to stay in order, such as one connection's.
pub type Flow = flows.Flow

// Part of the stream, which is all of a sender's packets laid end to end.
pub type Span = spans.Span

// Why a frame gave no packet.
pub type Undelivered = receiver.Undelivered

// Why a frame's references can't be followed.
pub type Cause = receiver.Cause

// Why a message from the receiver was refused.
pub type BadFeedback = sender.BadFeedback

// A frame is never longer than its packet by more than this.
pub const header_size = wire.header_size

// Says whether a message is for a Sender, on a line that carries a link in each direction. Give any
// other message to the Receiver, which refuses it if it's damaged.
pub fn is_feedback(message: [u8]) -> Bool {
  wire.open(message) is some(opened) and wire.is_feedback(opened.header.kind)
}
