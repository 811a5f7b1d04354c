part of proved

proof fn resent_is_in_record(record: Record, sender: Sender, frame: [u8]) {
  require record.is_known_to(sender), sender.is_resent(frame)

  claim sender.transcript.has_frame(frame, sender.session)
}
