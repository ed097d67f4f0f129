// The forms for a tub that's already aboard.
import editing { Draft }
import ../../share/species { Species }
import ../../share/stacks { PlacedTub, Tub }
import ../../share/suggestion { suggest }
import ../../src/hold { Chart }
import ../../src/tubs
import ./layout { Field }
import ./placement { Choice, Placement }

pub view MoveForm(chart: Chart, placed: PlacedTub, on.put: Choice, on.close) {
  live others = chart.stacks.filter(stack => placed.spot != :stack(stack.place))
  live suggested = suggest(@others, placed.tub.lot, chart.order)?.place
  var place = @suggested

  <Placement
    stacks={@others}
    order={chart.order}
    lot={placed.tub.lot}
    suggested={@suggested}
    place={edit @place}
    verb="Put"
    on.put={await on.put(value)}
  />
  <button class="ghost" on.click={on.close()}>"Leave it"</button>
}

pub view CorrectionForm(tub: Tub, on.close) {
  var draft = Draft.of(tub.lot)

  <form
    edits={edit @draft}
    key={tub.number}
    on.submit={
      sent = @draft.value()
      await Server.tubs.correct(tub.number, form)

      // On a slow line, they may have changed something else already.
      if @draft.value() == sent { on.close() }
    }
  >
    <label>
      "Species in the tub"
      <select value={edit @draft.species}>
        for species in Species.all key species {
          <option value={species}>{species.label}</option>
        }
      </select>
    </label>
    <Field label="Catch day" type="date" value={edit @draft.caught} required/>
    <footer>
      <button class="primary">"Save"</button>
      <button type="button" on.click={on.close()}>"Cancel"</button>
    </footer>
  </form>
}
