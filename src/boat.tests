// What the scenes share: a boat with a crew, and short ways to name things.
import calls { Edit }
import server/scenarios { TestClient }
import ../share/stacks { Bay, Height, Place, Row }
import ./hold_plan { Dimensions }
import ./people { invited }

pub fn deckhand(name: Str) -> TestClient { invited(name).0 }

// Returns a mate, who has laid out a hold of this size.
pub fn mate_with_hold(rows: Row, bays: Bay, height: Height) -> TestClient {
  (mate, _) = invited("sigrun", :mate)
  resize_hold(mate, Dimensions { rows, bays, height })
  mate
}

pub fn resize_hold(mate: TestClient, wanted: Dimensions) {
  seen = mate.send(Server.hold_plan.plan()).dimensions
  _ = mate.send(Server.hold_plan.resize(Edit.of(seen, wanted)))
}

// Reads a name such as "B3".
pub fn place(name: Str) -> Place {
  Place { row: Int(name[0] - 'A') + 1, bay: name[1..].to_int() else panic("not a stack's name") }
}
