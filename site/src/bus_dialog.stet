// The forms that add a bus, and edit one.
import calls
import editing { Draft }
import widgets/dialog
import ../../src/areas { ListedArea }
import ../../src/buses { BusForm, SavedBus }
import ./layout { Field }
import ./link_dialog { AreaSelect }

pub view NewBus(villages: List<ListedArea>, on.close) {
  var draft = Draft<BusForm>.blank()

  <dialog.Dialog aria-label="New bus" on.close={on.close()}>
    <form
      edits={edit @draft}
      key={1}
      on.submit={
        _ = await Server.buses.add(form)
        on.close()
      }
    >
      <h2>"New bus"</h2>
      <BusFields bus={edit @draft} villages={villages}/>
      <footer>
        <button type="button" on.click={on.close()}>"Cancel"</button>
        <button class="primary">"Save"</button>
      </footer>
    </form>
  </dialog.Dialog>
}

pub view BusEditor(saved: SavedBus, villages: List<ListedArea>, on.close) {
  var draft = Draft.of(saved.bus)
  live decision = calls.deciding_on(saved)

  fn remove() {
    if await dialog.confirm("Remove {saved.bus.name}?", accept: "Remove it", is_destructive: true) {
      await Server.buses.remove(@decision.seen)
    }
  }

  <dialog.Dialog aria-label="Bus" on.close={on.close()}>
    <form
      edits={edit @draft}
      key={saved.id}
      on.submit={
        await Server.buses.update(saved.id, form)
        on.close()
      }
    >
      <h2>"Edit {saved.bus.name}"</h2>
      <BusFields bus={edit @draft} villages={villages}/>
      <footer>
        <button type="button" class="ghost danger apart" on.click={await remove()}>"Remove"</button>
        <button type="button" on.click={on.close()}>"Cancel"</button>
        <button class="primary">"Save"</button>
      </footer>
    </form>
  </dialog.Dialog>
}

view BusFields(edit bus: Draft<BusForm>, villages: List<ListedArea>) {
  <div class="pair">
    <Field label="Name" value={edit @bus.name} required autofocus/>
    <Field label="Travel time in minutes" inputmode="numeric" value={edit @bus.minutes} required/>
    <AreaSelect label="From" area_id={edit @bus.from_id} all_areas={villages}/>
    <AreaSelect label="To" area_id={edit @bus.to_id} all_areas={villages}/>
  </div>
  <div>
    <label>
      "Departures"
      <textarea placeholder="9:30, 12:00, 17:15" value={edit @bus.departures} required></textarea>
    </label>
  </div>
  <p class="muted">
    "These are for every day, in any order. To take out one of today's, cancel it under Lifts."
  </p>
}
