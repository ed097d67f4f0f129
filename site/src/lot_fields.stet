// Controls for what's in a tub, large enough for wet gloves.
import locale
import time
import ../../share/species { Species }
import ../../share/stacks { max_age_days }
import ./labels { day_text }

// The buttons don't follow the landing order, so that each is always in the same place.
pub view SpeciesButtons(chosen: Species?, on.choose: Species) {
  <div class="species-buttons" role="group" aria-label="Species">
    for species in Species.all key species {
      <button
        type="button"
        class="species-{species.name}"
        aria-label={species.label}
        aria-pressed={chosen == species}
        on.click={on.choose(species)}
      >
        <b>{species.label}</b>
        <span lang="is">{species.icelandic}</span>
      </button>
    }
  </div>
}

pub view CatchDay(caught: time.Date, today: time.Date, on.choose: time.Date) {
  // The day that's chosen stays on the list, even once it's too old to be offered.
  live oldest = min(caught, today.plus_days(-max_age_days) else today)

  <label class="catch-day">
    "Caught"
    <select
      value={"{caught}"}
      on.change={if time.Date.parse(value) is some(day) { on.choose(day) }}
    >
      for day in @oldest.through(today).reversed() key day.day_number() {
        <option value="{day}">{day_name(day, today)}</option>
      }
    </select>
  </label>
}

fn day_name(day: time.Date, today: time.Date) -> Text {
  name = match today.day_number() - day.day_number() {
    0 => "Today"
    1 => "Yesterday"
    else => locale.date(day, :weekday)
  }

  "{name}, {day_text(day)}"
}
