// The messages that an outbox sends, without its timers and its work for the disk.
pub fn messages_in(outbox: Outbox) -> List<Message> {
  outbox.filter_map(action => if action is :send(message) { message } else { none })
}
