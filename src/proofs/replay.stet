// Proofs about a replay. Nothing here is run.
part of replay

// A challenge from end to end: whatever requests the protocol lets through, the server's reply to
// LOG is accepted, and gives the server's own term. `replay` only claims that of a log that some
// server would have written, so this adds that the text which ours sends is such a log.
pub fn sent_log_replays(seed: Seed, commands: [Command], sent: Str) -> ProofOnly<Bool> {
  proved require every command in commands { protocol.is_well_formed(command.request) }
  claim result

  var server = Term(seed)
  for command in commands {
    invariant identical(term_with(seed, server.log), some(server))
    invariant every entry in server.log { log_lines.is_writable(entry) }

    _ = server.execute(command) catch _ {}
  }

  spec is_reply = sent.bytes == log_lines.text_of(server.log)
  prove if is_reply { spells(sent, server.log) } by { log_lines.text_splits_back(server.log) }

  replayed = replay(seed, sent) catch _ { return proof_only(not is_reply) }
  proof_only(if is_reply { identical(replayed, server) })
}

proof fn each_entry_was_logged(seed: Seed, entries: [Entry], at: Int) {
  require term_with(seed, entries) is not none, 0 <= at < entries.size
  decreases entries.size
  claim term_with(seed, entries[..at]) is some(before)
    and after_entry(before, entries[at]) is not none

  if at < entries.size - 1 { each_entry_was_logged(seed, entries[..entries.size - 1], at) }
}
