// Where the mate lays out the hold.
import editing { Draft }
import widgets/toasts
import ../../share/stacks { DeckLimit, Dimensions, Height, max_height, Stack }
import ../../src/hold_plan
import ./layout { Field, Shell }

view PlanScreen() at "/layout" in Shell {
  live plan = await Server.hold_plan.plan()
  live room = @plan.stacks.sum(stack => stack.height)

  <title>"Layout"</title>
  <main class="flow">
    <hgroup>
      <h1>"Layout"</h1>
      <p>"Rows are lettered from port to starboard, and bays are numbered from the bow."</p>
    </hgroup>
    <DimensionsForm dimensions={@plan.dimensions}/>
    <DeckForm limit={@plan.deck_limit}/>
    if not @plan.stacks.is_empty() {
      <hgroup>
        <h2>"Room for {@room.with_noun("tub", "tubs")}"</h2>
        <p>"This is the hold from above. Lower a stack where the hull narrows, or close it."</p>
      </hgroup>
      <div class="from-above">
        <span class="end-label">"Bow"</span>
        <div class="places">
          for i, row in @plan.stacks.chunks(@plan.dimensions.bays) key i {
            <div>
              for stack in row {
                <HeightPicker stack={stack} usual={@plan.dimensions.height}/>
              }
            </div>
          }
        </div>
        <span class="end-label">"Stern"</span>
      </div>
    }
  </main>
}

view DimensionsForm(dimensions: Dimensions) {
  var draft = Draft.of(dimensions)

  <form
    class="card dimensions"
    edits={edit @draft}
    key={1}
    on.submit={
      await Server.hold_plan.resize(form)
      toasts.show("The layout is saved.", kind: :success)
    }
  >
    <Field label="Rows" type="number" value={edit @draft.rows} required/>
    <Field label="Bays" type="number" value={edit @draft.bays} required/>
    <Field label="Tubs high" type="number" value={edit @draft.height} required/>
    <button class="primary">"Save layout"</button>
  </form>
}

view DeckForm(limit: DeckLimit?) {
  var draft = Draft.of(limit)

  <form
    class="card deck-limit"
    edits={edit @draft}
    key={1}
    on.submit={
      await Server.hold_plan.set_deck_limit(form)
      toasts.show("The deck's limit is saved.", kind: :success)
    }
  >
    <Field label="Room on deck" type="number" placeholder="No limit" value={edit @draft}/>
    <p class="muted">"How many tubs the deck takes, from 0 to 99. Leave it blank for no limit."</p>
    <button class="primary">"Save deck limit"</button>
  </form>
}

view HeightPicker(stack: Stack, usual: Height) {
  live height = Server.hold_plan.set_height.pending_for(stack.place)?.height else stack.height

  <label class="place" class.unusual={@height != usual} class.closed={@height == 0}>
    <b>{stack.place.name()}</b>
    <select
      aria-label="Height of {stack.place.name()}"
      value={@height}
      on.change={Server.hold_plan.set_height(stack.place, value)}
    >
      <option value={0}>"Closed"</option>
      for choice in 1..=max_height {
        <option value={choice}>"{choice} high"</option>
      }
    </select>
  </label>
}
