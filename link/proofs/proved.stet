part of proved

proof fn recoveries_join(earlier: Link, link: Link, start: Int, middle: Int, end: Int) {
  require link.follows_on(earlier)
  require earlier.has_recovered(start, middle), link.has_recovered(middle, end)

  claim link.has_recovered(start, end)
}

proof fn resent_is_in_record(record: Record, sender: Sender, frame: [u8]) {
  require record.is_known_to(sender), sender.is_resent(frame)

  claim record.has_frame(frame, sender.session)
}
