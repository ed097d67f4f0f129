// A slow, plain model of the boat, written from NOTES.md. It calls none of the server's code.
import ../share/events { Event }
import ../share/species { Species }
import ../share/stacks {
  Bay, DeckLimit, Height, Lot, Place, PlacedTub, Spot, Stack, Tub, UsualHeight,
}

// What a move touches. Undo goes by these.
type Thing = tub(Int) | stack(Place)

// Each method that changes it returns whether that was allowed, and changes nothing if it wasn't.
pub type PlainBoat {
  // This trip's, in the order that they were last put down, so a stack's last one is its top.
  pub readonly tubs: List<PlacedTub> = [],
  pub readonly order: List<Species> = Species.all.map(species => species),
  pub readonly trip: Int = 1,
  pub readonly is_in_port: Bool = false,
  pub readonly log: List<Event> = [],  // This trip's, with the oldest first.
  pub readonly today: Int = 1,  // The day in March, which is when all of the tubs are caught.
  recorded: Int = 0,
  days_recorded: Map<Int, Int> = Map(),  // by the tub's number
  panels: Map<Text, Text> = Map(),       // What the panel said as each pick was recorded.
  left_in_port: List<Tub> = [],          // Whatever was ashore when the boat last left.

  // The hold has one row.
  pub readonly bays: Bay = 3,
  pub readonly usual_height: UsualHeight = 2,
  own_heights: Map<Bay, Height> = Map(),
  pub readonly deck_limit: DeckLimit? = none,

  // For each thing, the places in the log of the moves that have touched it and still stand.
  // It starts afresh when the boat comes into port.
  touches: Map<Thing, List<Int>> = Map(),
}

pub fn PlainBoat.new() -> PlainBoat { PlainBoat {} }

pub fn PlainBoat.pass_a_day(edit self) { @today += 1 }

pub fn PlainBoat.at(self, spot: Spot) -> List<Tub> {
  @tubs.filter(it => it.spot == spot).map(it => it.tub)
}

pub fn PlainBoat.stacks(self) -> List<Stack> {
  List.filled_by(@bays, index => {
    place = Place { row: 1, bay: index + 1 }
    Stack { place, height: @height_at(place), tubs: @at(:stack(place)) }
  })
}

fn PlainBoat.height_at(self, place: Place) -> Height {
  if place.bay > @bays { 0 } else { @own_heights.get(place.bay) else @usual_height }
}

// ## What any of the crew may do

pub fn PlainBoat.stow(
  edit self,
  place: Place,
  lot: Lot,
  may_bury: [Tub],
  is_today: Bool,
  pick: Text?,
) -> Bool {
  panel = "{lot.species.name} on {place.name()}, " + if is_today { "today" } else { "{lot.caught}" }
  if pick is some(id) and @panels.get(id) is some(first) { return panel == first }
  if is_today and lot.caught.day != @today { return false }
  tub = Tub { number: @recorded + 1, lot }
  if not @can_put(tub, :stack(place), may_bury) { return false }
  if pick is some(id) { @panels[id] = panel }
  @recorded += 1
  @days_recorded[tub.number] = @today
  @tubs.push(PlacedTub { tub, spot: :stack(place) })
  @touch(things(tub, [:stack(place)]))
  @logged(:stowed(tub, place))
}

pub fn PlainBoat.move(
  edit self,
  seen: PlacedTub,
  to: Spot,
  may_bury: [Tub],
  is_undo: Bool = false,
) -> Bool {
  (tub, from) = (seen.tub, seen.spot)
  if to == from or not @can_lift(seen) or not @can_put(tub, to, may_bury) { return false }
  goes_back = @undoable().any(
    at => @log[at] is :moved(lifted, origin, _) and lifted.number == tub.number and origin == to
  )
  if is_undo or (goes_back and not is_lift(from, to)) {
    for thing in things(tub, [from, to]) { _ = @touches.get_or_insert(thing, []).pop() }
  } else {
    @touch(things(tub, [from, to]))
  }

  @tubs.retain(it => it != seen)
  @tubs.push(PlacedTub { tub, spot: to })
  @logged(:moved(tub, from, to))
}

pub fn PlainBoat.take_back(edit self, seen: PlacedTub) -> Bool {
  if seen.spot is :ashore or not @can_lift(seen) { return false }
  @tubs.retain(it => it != seen)
  @touch(things(seen.tub, [seen.spot]))
  @logged(:taken_back(seen.tub, seen.spot))
}

pub fn PlainBoat.correct(edit self, seen: Tub, lot: Lot) -> Bool {
  index = @tubs.find_where(it => it.tub == seen) else return false
  if lot == seen.lot { return true }
  if @tubs[index].spot is :ashore { return false }
  day_recorded = @days_recorded.get(seen.number) else panic("it was never stowed")
  if lot.caught != seen.lot.caught and lot.caught.day > day_recorded { return false }
  @tubs[index].tub.lot = lot
  @logged(:corrected(Tub { ..seen, lot }, seen.lot))
}

pub fn PlainBoat.undo(edit self, at: Int, may_bury: [Tub]) -> Bool {
  if not @undoable().has(at) { return false }
  (placed, origin) = @way_back(at)
  @move(placed, origin, may_bury, is_undo: true)
}

pub fn PlainBoat.buried_by_undoing(self, at: Int) -> List<Tub> {
  (placed, origin) = @way_back(at)
  @buried(placed.tub.lot.species, origin)
}

// A lift's tub as it is now, and where it came from.
fn PlainBoat.way_back(self, at: Int) -> (PlacedTub, Spot) {
  :moved(lifted, origin, _) = @log[at] else panic("only a move can be undone")
  (@tubs.first_where(it => it.tub.number == lifted.number) else panic("it has gone"), origin)
}

// The places in the log of the lifts that can be undone, with the newest first.
pub fn PlainBoat.undoable(self) -> List<Int> {
  var found = List<Int>()
  for at, event in reverse @log {
    :moved(tub, from, to) = event else continue
    is_latest = things(tub, [from, to]).all(thing => @touches.get(thing)?.last() == at)
    if @is_in_port
        and is_lift(from, to)
        and is_latest
        and @can_put(tub, from, may_bury: @at(from)) {
      found.push(at)
    }
  }

  found
}

table is_lift(from: Spot, to: Spot) -> Bool {
  _         | :ashore   => true
  :stack(_) | :deck     => true
  :stack(_) | :stack(_) => true
  _         | _         => false
}

fn PlainBoat.can_lift(self, seen: PlacedTub) -> Bool {
  @tubs.has(seen) and match seen.spot {
    :stack(_) => @at(seen.spot).last() == seen.tub
    :deck => true
    :ashore => @is_in_port and not @left_in_port.has(seen.tub)
  }
}

fn PlainBoat.can_put(self, tub: Tub, to: Spot, may_bury: [Tub]) -> Bool {
  species = tub.lot.species
  match to {
    :stack(place) =>
      @at(to).size < @height_at(place) and @buried(species, to).all(it => may_bury.has(it))
    :deck => @deck_limit != @at(:deck).size
    :ashore => @is_in_port and @ahead_of(species).all(it => it.spot is :ashore)
  }
}

// The tubs that one of this species would bury there, from the floor up.
fn PlainBoat.buried(self, species: Species, spot: Spot) -> List<Tub> {
  @ahead_of(species).filter(it => it.spot == spot and spot is :stack(_)).map(it => it.tub)
}

fn PlainBoat.ahead_of(self, species: Species) -> List<PlacedTub> {
  sooner = @order[..(@order.find(species) else panic("an order has every species"))]
  @tubs.filter(it => sooner.has(it.tub.lot.species))
}

fn things(tub: Tub, spots: [Spot]) -> List<Thing> {
  var touched: List<Thing> = [:tub(tub.number)]
  for spot in spots {
    if spot is :stack(place) { touched.push(:stack(place)) }
  }

  touched
}

fn PlainBoat.touch(edit self, touched: [Thing]) {
  at = @log.size
  for thing in touched { @touches.get_or_insert(thing, []).push(at) }
}

fn PlainBoat.logged(edit self, take event: Event) -> Bool {
  @log.push(event)
  true
}

// ## What only the mate may do

pub fn PlainBoat.set_order(edit self, order: [Species]) -> Bool {
  @order = order
  @logged(:reordered(order))
}

pub fn PlainBoat.set_height(edit self, place: Place, height: Height) -> Bool {
  if place.bay > @bays or height < @at(:stack(place)).size { return false }
  @own_heights[place.bay] = height
  if height == @usual_height { _ = @own_heights.swap_remove(place.bay) }
  @logged(:height_set(place, height))
}

pub fn PlainBoat.resize(edit self, bays: Bay, height: UsualHeight) -> Bool {
  resized = PlainBoat { ..self, bays, usual_height: height }
  if @stacks().any(stack => stack.tubs.size > resized.height_at(stack.place)) { return false }
  self = resized
  @logged(:resized(1, bays, height))
}

pub fn PlainBoat.set_deck_limit(edit self, limit: DeckLimit?) -> Bool {
  if limit is some(most) and most < @at(:deck).size { return false }
  @deck_limit = limit
  @logged(:deck_limit_set(limit))
}

pub fn PlainBoat.has_open_landings(self) -> Bool { @at(:ashore) != @left_in_port }

pub fn PlainBoat.set_in_port(edit self, is_in_port: Bool, was_warned: Bool) -> Bool {
  if is_in_port == @is_in_port { return true }
  if @has_open_landings() and not was_warned { return false }
  @is_in_port = is_in_port
  if is_in_port { @touches = Map() } else { @left_in_port = @at(:ashore) }
  @logged(if is_in_port { :came_in } else { :went_out })
}

pub fn PlainBoat.start_next_trip(edit self) -> Bool {
  if not @is_in_port or @tubs.any(it => it.spot is not :ashore) { return false }
  self = PlainBoat {
    ..self,
    trip: @trip + 1,
    is_in_port: false,
    tubs: [],
    log: [],
    touches: Map(),
    left_in_port: [],
  }

  true
}
