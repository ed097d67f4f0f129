// How things are named on every screen.
import locale
import time
import zone
import ../../share/species { Species }
import ../../share/stacks { Lot, Tub }

pub fn tub_count(count: Int) -> Text { count.with_noun("tub", "tubs") }

pub fn day_text(day: time.Date) -> Text { locale.date(day, :month_and_day) }

// By Iceland's clock, which is UTC, wherever the reader is.
pub fn ships_time(at: Moment) -> Text { zone.format("%b %-d, %Y, %H:%M", at) }

pub fn lot_text(lot: Lot) -> Text { "{lot.species.noun()} from {day_text(lot.caught)}" }

// How many there are and of which species, as in "3 tubs of cod and haddock".
pub fn count_and_species(tubs: [Tub]) -> Text {
  kinds = Species.all.filter(species => tubs.any(tub => tub.lot.species == species))
  "{tub_count(tubs.size)} of {locale.list(kinds.map(species => Text(species.noun())))}"
}

pub view SpeciesName(species: Species) {
  <span class="species-name species-{species.name}">{species.label}</span>
}
