// Nothing calls these. Each claim of `Term.execute` is about one command, and these add what
// happens when the same request is sent twice.
part of term

// A clerk who loses the reply to a deferral can send it again, on any day, and still learn which
// courtroom to tell.
pub fn deferral_repeats(term: Term, first: Command, later: Date) -> ProofOnly<Bool> {
  proved require first.request is :defer(_, _)
  claim result

  var server = copy term
  lost = server.execute(first) catch _ { return proof_only(true) }
  again = server.execute(Command { ..first, today: later }) catch refusal {
    return proof_only(lost.taken_off is none or refusal is :log_full)
  }

  proof_only(again.taken_off == lost.taken_off)
}

// A clerk who loses the reply to a SERVE, and sends it again, is told that the jury has been
// recorded.
pub fn service_repeats(term: Term, first: Command, later: Date) -> ProofOnly<Bool> {
  proved require first.request is :serve(_, ids) and ids.size > 0
  proved require term.pool.panels_match_places()
  claim result

  var server = copy term
  _ = server.execute(first) catch _ { return proof_only(true) }
  prove first.request is :serve(name, ids)
    and server.pool.place_of(ids[0]) == :served
    and server.pool.panels.get(name) is some(panel)
    and panel.drawn.has(ids[0])

  _ = server.execute(Command { ..first, today: later }) catch refusal {
    return proof_only(refusal is :already_served(_) | :log_full)
  }

  proof_only(false)
}
