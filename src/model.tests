// Plays generated shifts against the server, and against a plain model of a hold with three stacks
// that are two high. They have to agree on what's allowed, and on where each tub is.
import calls { Seen }
import server/scenarios { TestClient }
import ../share/sketch { lot }
import ../share/species { Species }
import ../share/stacks { Place, PlacedTub, Spot, Tub }
import ./boat { mate_with_hold, set_in_port }
import ./hold
import ./main { play }
import ./tubs
import ./undo

type Pick = Int where 0 <= it <= 2

type Step =
  | stow(species: Pick, stack: Pick, may_bury: Bool)
  | restack(tub: u8, stack: Pick, may_bury: Bool)
  | set_aside(tub: u8)
  | land(tub: u8)
  | take_back(tub: u8)
  | undo(offer: Pick)

// The tubs are in the order that they were last put down, so a stack's last one is its top.
type Model { tubs: List<PlacedTub> = [], recorded: Int = 0 }

fn stack_at(pick: Pick) -> Place { Place { row: 1, bay: pick + 1 } }

fn Model.at(self, spot: Spot) -> List<Tub> { @tubs.filter(it => it.spot == spot).map(it => it.tub) }

fn Model.can_lift(self, placed: PlacedTub) -> Bool {
  placed.spot is not :stack(_) or @at(placed.spot).last() == placed.tub
}

fn Model.can_put(self, tub: Tub, to: Spot, may_bury: Bool) -> Bool {
  earlier = @tubs.filter(it => Int(it.tub.lot.species) < Int(tub.lot.species))
  match to {
    :stack(_) => @at(to).size < 2 and (may_bury or earlier.all(it => it.spot != to))
    :deck => true
    :ashore => earlier.all(it => it.spot is :ashore)
  }
}

fn Model.put(edit self, tub: Tub, spot: Spot) {
  @tubs.retain(it => it.tub != tub)
  @tubs.push(PlacedTub { tub, spot })
}

fn Model.pick(self, index: u8) -> PlacedTub? { @tubs.get(index % max(1, @tubs.size)) }

fn Model.try_move(edit self, crew: TestClient, index: u8, to: Spot, may_bury: Bool) {
  placed = @pick(index) else return
  is_allowed = to != placed.spot and @can_lift(placed) and @can_put(placed.tub, to, may_bury)
  expect is_allowed != (crew.send(Server.tubs.move(Seen.of(placed), to, may_bury)) fails _)
  if is_allowed { @put(placed.tub, to) }
}

fn Model.try_step(edit self, crew: TestClient, step: Step) {
  match step {
    :stow(species, stack, may_bury) => {
      (tub, place) =
        (Tub { number: @recorded + 1, lot: lot(Species.all[species]) }, stack_at(stack))
      is_allowed = @can_put(tub, :stack(place), may_bury)
      expect is_allowed != (crew.send(Server.tubs.stow(place, tub.lot, may_bury)) fails _)
      if not is_allowed { return }
      @recorded += 1
      @put(tub, :stack(place))
    }
    :restack(index, stack, may_bury) => @try_move(crew, index, :stack(stack_at(stack)), may_bury)
    :set_aside(index) => @try_move(crew, index, :deck, false)
    :land(index) => @try_move(crew, index, :ashore, false)
    :take_back(index) => {
      placed = @pick(index) else return
      is_allowed = @can_lift(placed) and placed.spot is not :ashore
      expect is_allowed != (crew.send(Server.tubs.take_back(Seen.of(placed))) fails _)
      if is_allowed { @tubs.retain(it => it != placed) }
    }
    :undo(offer) => {
      offers = crew.send(Server.undo.offered())
      entry = offers.get(offer) else return
      :moved(tub, from, _) = entry.event else panic("only a move can be undone")
      crew.send(Server.undo.lift(entry.id))
      @put(tub, from)
    }
  }
}

test "the server agrees with a plain model" (steps: List<Step>) with scenarios {
  set_time_limit(5m)
  play(() => {
    mate = mate_with_hold(1, 3, 2)
    set_in_port(mate, true)
    opening: List<Step> = [:stow(0, 0, true), :stow(1, 0, true), :stow(0, 1, true)]
    var model = Model {}
    for step in opening + steps {
      model.try_step(mate, step)
      chart = mate.send(Server.hold.chart())
      for stack in chart.stacks { expect stack.tubs == model.at(:stack(stack.place)) }
      expect chart.deck == model.at(:deck).sorted_by(tub => tub.number)
      expect chart.landed_count == model.at(:ashore).size
    }
  })
}
