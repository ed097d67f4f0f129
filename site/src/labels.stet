// How things are named on every screen.
import locale
import time
import zone
import ../../share/species { Species }
import ../../share/stacks { Lot }

pub fn tub_count(count: Int) -> Text { count.with_noun("tub", "tubs") }

pub fn day_text(day: time.Date) -> Text { locale.date(day, :month_and_day) }

// By Iceland's clock, which is UTC, wherever the reader is.
pub fn ships_time(at: Moment) -> Text { zone.format("%b %-d, %Y, %H:%M", at) }

pub fn lot_text(lot: Lot) -> Text { "{lot.species.noun()} from {day_text(lot.caught)}" }

pub view SpeciesName(species: Species) {
  <span class="species-name species-{species.name}">{species.label}</span>
}
