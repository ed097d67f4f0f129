// How things are named on every screen.
import ../../share/species { Species }

pub fn tub_count(count: Int) -> Text { count.with_noun("tub", "tubs") }

pub view SpeciesName(species: Species) {
  <span class="species-name species-{species.name}">{species.label}</span>
}
