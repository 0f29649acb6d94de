// Decides who is drawn. It uses SHA-256, and no library's generator, so that anyone can check a
// panel without this program. Any change to what it picks would make past terms fail to replay.
import sha256
import ./names { JurorId, Seed }

// Returns the `size` candidates with the lowest tickets, lowest first. A term's draws are numbered
// from 1.
pub fn pick(seed: Seed, draw_number: Int, candidates: [JurorId], size: Size) -> List<JurorId> {
  require size <= candidates.size

  claim result.size == size
  claim every id in result { candidates.has(id) }
  claim if candidates.all_distinct(id => id) { result.all_distinct(id => id) }

  var ranked = candidates.sorted_by(id => ticket(seed, draw_number, id))
  ranked.truncate(size)
  ranked
}

// The panel's name is left out, or a clerk could try names until one gave a panel that they liked.
fn ticket(seed: Seed, draw_number: Int, id: JurorId) -> [u8; 32] {
  sha256.sha256("{seed} {draw_number} {id}")
}
