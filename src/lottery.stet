// Decides who is drawn. It uses SHA-256, and no library's generator, so that anyone can check a
// panel without this program. Any change to what it picks would make past terms fail to replay.
import sha256
import ./names { JurorId, Seed }

// Returns the `size` candidates with the lowest tickets, lowest first. A term's draws are numbered
// from 1.
pub fn pick(seed: Seed, draw_number: Int, candidates: [JurorId], size: Size) -> List<JurorId> {
  require size <= candidates.size

  claim result.size == size
  claim every id in result { candidates.has(id) }
  claim if candidates.all_distinct(id => id) { result.all_distinct(id => id) }
  claim is_lowest_first(seed, draw_number, result)
  claim every id in candidates {
    result.has(id) or is_outranked(seed, draw_number, id, result)
  }

  var ranked = candidates.sorted_by(id => ticket(seed, draw_number, id))
  ranked.truncate(size)
  ranked
}

// The panel's name is left out, or a clerk could try names until one gave a panel that they liked.
fn ticket(seed: Seed, draw_number: Int, id: JurorId) -> [u8; 32] {
  claim result[..] == published_ticket(seed, draw_number, id)

  sha256.sha256("{seed} {draw_number} {id}")
}

// A ticket as README.md publishes it. It's written apart from `ticket`, so that a change to that
// is caught.
spec fn published_ticket(seed: Seed, draw_number: Int, id: JurorId) -> [u8] {
  sha256.sha256_of(seed.bytes + [' '] + signed_decimal(draw_number) + [' '] + id.bytes)
}

pub spec fn is_lowest_first(seed: Seed, draw_number: Int, panel: [JurorId]) -> Bool {
  every later in 0..panel.size {
    every earlier in 0..later {
      published_ticket(seed, draw_number, panel[earlier])
        <= published_ticket(seed, draw_number, panel[later])
    }
  }
}

// Nobody on the panel has a higher ticket than this juror.
pub spec fn is_outranked(seed: Seed, draw_number: Int, id: JurorId, panel: [JurorId]) -> Bool {
  every member in panel {
    published_ticket(seed, draw_number, member) <= published_ticket(seed, draw_number, id)
  }
}
