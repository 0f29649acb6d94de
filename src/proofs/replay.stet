part of replay

// Nothing calls this. It's here to prove a challenge from end to end: whatever requests the
// protocol lets through, the server's reply to LOG is accepted, and gives the server's own term.
pub fn sent_log_replays(seed: Seed, commands: [Command], sent: Str) -> ProofOnly<Bool> {
  proved require every command in commands { protocol.is_well_formed(command.request) }
  claim result

  var server = Term(seed)
  for command in commands {
    invariant identical(term_with(seed, server.log), some(server))
    invariant every entry in server.log { log_lines.is_writable(entry) }

    _ = server.execute(command) catch _ {}
  }

  spec is_reply = sent.bytes == log_lines.text_of(server.log)
  prove if is_reply { spells(sent, server.log) } by { log_lines.text_splits_back(server.log) }

  replayed = replay(seed, sent) catch _ { return proof_only(not is_reply) }
  proof_only(if is_reply { identical(replayed, server) })
}

// Nothing calls this. It's here to prove that a replay keeps in step with the server: if the two
// agree before a command, then the entry that it logs is accepted, and they agree afterward.
pub fn stays_in_step(term: Term, command: Command) -> ProofOnly<Bool> {
  claim succeeds and result

  var live = copy term, replayed = copy term
  _ = live.execute(command) catch _ {}
  if live.log.size > replayed.log.size {
    replay_entry(edit replayed, live.log.size, live.log[replayed.log.size])
  }

  proof_only(identical(replayed, live))
}

proof fn each_entry_was_logged(seed: Seed, entries: [Entry], at: Int) {
  require term_with(seed, entries) is not none, 0 <= at < entries.size
  decreases entries.size
  claim term_with(seed, entries[..at]) is some(before)
    and after_entry(before, entries[at]) is not none

  if at < entries.size - 1 { each_entry_was_logged(seed, entries[..entries.size - 1], at) }
}
