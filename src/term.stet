// One term of court, which is all that the server saves.
import bytes { Bytes }
import ./names { JurorId, PanelName, Seed }
import ./pool { PanelSize, Pool }

// A request that changes the pool.
pub type Request =
  | summon(jurors: List<JurorId>)
  | draw(panel: PanelName, size: PanelSize)
  | excuse(panel: PanelName, jurors: List<JurorId>)
  | serve(panel: PanelName, jurors: List<JurorId>)
  | close(panel: PanelName)

pub Request is Bytes

pub type Term { pub readonly pool: Pool }

pub Term is Bytes

pub fn Term.new(seed: Seed) -> Term { Term { pool: Pool(seed) } }

// Carries out a request, and returns the jurors that it drew.
pub fn Term.execute(edit self, request: Request) -> List<JurorId> {
  match request {
    :summon(jurors) => @pool.summon(jurors)
    :draw(panel, size) => return @pool.draw(panel, size)
    :excuse(panel, jurors) => @pool.excuse(panel, jurors)
    :serve(panel, jurors) => @pool.serve(panel, jurors)
    :close(panel) => @pool.close(panel)
  }

  []
}
