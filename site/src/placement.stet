// Says where a tub is about to go and what it would rest on, with the button that puts it there.
import widgets/dialog
import ../../share/species { Species }
import ../../share/stacks { Lot, Place, Stack, Tub }
import ../../share/suggestion { buried_by }
import ./labels { tub_count, count_and_species }

pub data Choice { place: Place, may_bury: List<Tub> }

// `place` only changes when the person chooses another, even if the suggestion does. They may
// already be carrying the tub to the stack that they were shown.
pub view Placement(
  stacks: [Stack],
  order: [Species],
  lot: Lot,
  suggested: Place?,
  edit place: Place?,
  verb: Str,
  button_key: Text? = none,
  on.put: Choice,
) {
  live chosen = stacks.first_where(stack => stack.place == @place)

  if @chosen is some(stack) {
    buried = buried_by(stack, lot.species, order)
    <div class="advice" class.risky={not stack.has_room() or not buried.is_empty()} role="status">
      <b class="target">{stack.place.name()}</b>
      <div>
        <b>{heading(stack, suggested, buries: not buried.is_empty())}</b>
        <p>{outcome(stack, lot, buried)}</p>
      </div>
    </div>
    <button
      key={button_key}
      class="primary big"
      disabled={not stack.has_room()}
      on.click={
        choice = Choice { place: stack.place, may_bury: buried }
        if await confirm_burying(buried) { await on.put(choice) }
      }
    >
      "{verb} {lot.species.noun()} on {stack.place.name()}"
    </button>
  }
  if suggested is some(best) {
    <div class="row others">
      <StackSelect stacks={stacks} order={order} species={lot.species} place={edit @place}/>
      if best != @place {
        <button on.click={@place = best}>"Use {best.name()}, as suggested"</button>
      }
    </div>
  } else {
    <p class="alert warning">"No stack has room for this tub."</p>
  }
}

view StackSelect(stacks: [Stack], order: [Species], species: Species, edit place: Place?) {
  <select
    aria-label="Another stack"
    value={""}
    on.change={@place = stacks.first_where(stack => stack.place.name() == value)?.place}
  >
    <option value="">"Another stack…"</option>
    for stack in stacks if stack.has_room() {
      count = buried_by(stack, species, order).size
      <option value={stack.place.name()}>
        {stack.place.name()}
        if count > 0 { " (buries {tub_count(count)})" }
      </option>
    }
  </select>
}

fn heading(stack: Stack, suggested: Place?, buries: Bool) -> Str {
  if not stack.has_room() { return "No room" }
  if stack.place != suggested {
    return if buries { "Not a good place" } else { "This will do" }
  }

  if buries { "The best that's left" } else { "Suggested" }
}

fn outcome(stack: Stack, lot: Lot, buried: [Tub]) -> Text {
  if not stack.has_room() { return "Pick another stack." }
  if not buried.is_empty() {
    return "Buries {count_and_species(buried)}, to be landed sooner."
  }

  top = stack.tubs.last() else return "Starts a new stack."
  if top.lot == lot { return "On {lot.species.noun()} from the same day." }
  "On {top.lot.species.noun()}. Buries nothing that's landed sooner."
}

// Only asks if there's something to bury.
pub fn confirm_burying(buried: [Tub]) -> Bool {
  if buried.is_empty() { return true }
  await dialog.confirm(
    "Bury {count_and_species(buried)}?",
    detail: "This tub will have to be lifted off again in port.",
    accept: "Put it there anyway",
  )
}
