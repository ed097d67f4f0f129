// Tubs, and the stacks that they stand in.
import json { Json }
import time
import ./species { Species }

pub const max_rows = 6
pub const max_bays = 16
pub const max_height = 8

// Iced fish doesn't keep for longer, so an older catch day is a slip of the finger.
pub const max_age_days = 30

// Rows run the length of the boat, and the first is on the port side. The first bay is at the bow.
pub type Row = Int where 1 <= it <= max_rows, "Choose from 1 to 6 rows."
pub type Bay = Int where 1 <= it <= max_bays, "Choose from 1 to 16 bays."

// How many tubs a stack has room for. It's 0 where nothing can stand, as under a ladder.
pub type Height = Int where 0 <= it <= max_height, "Choose a height of up to 8 tubs."
pub type UsualHeight = Int where 1 <= it <= max_height, "Choose a height of 1 to 8 tubs."

// The hold's size. A stack that has been given a height of its own keeps that.
pub data Dimensions { rows: Row, bays: Bay, height: UsualHeight }

// How many tubs the deck takes. Wherever one is optional, none means that there's no limit.
pub type DeckLimit = Int where 0 <= it <= 99, "Choose from 0 to 99 tubs, or leave it blank."

pub data Place { row: Row, bay: Bay }

pub Place is Ordered

pub fn row_letter(row: Row) -> Text { "{Char(u8('A') + u8(row - 1))}" }

// What the crew call a stack, such as "B3".
pub fn Place.name(self) -> Text { "{row_letter(@row)}{@bay}" }

// What's in a tub.
pub data Lot { species: Species, caught: time.Date }

pub data Tub { key number: Int, lot: Lot }

// Where a tub can be. One that's set aside waits on deck.
pub type Spot = stack(Place) | deck | ashore

// Finishes a sentence such as "The tub is…".
pub fn Spot.phrase(self) -> Text {
  match self {
    :stack(place) => "on {place.name()}"
    :deck => "on deck"
    :ashore => "ashore"
  }
}

pub data PlacedTub { tub: Tub, spot: Spot }

// These are saved just as the crew see them, and have nothing private.
pub Dimensions is Json
pub Place is Json
pub Lot is Json
pub Tub is Json
pub Spot is Json

// `tubs` goes from the floor up, so a tub's index is its level.
pub data Stack { key place: Place, height: Height, tubs: List<Tub> }

pub fn Stack.has_room(self) -> Bool { @tubs.size < @height }

expect Place { row: 2, bay: 13 }.name() == "B13"
