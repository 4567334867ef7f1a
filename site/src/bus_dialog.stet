// The forms that add a bus, and edit one.
import editing { Draft }
import widgets/dialog
import ../../src/areas { ListedArea }
import ../../src/buses { BusForm, SavedBus }
import ./layout { Field }
import ./resort_form { Adding, AreaSelect, Editing }

pub view NewBus(villages: List<ListedArea>, on.close) {
  var draft = Draft<BusForm>.blank()

  <dialog.Dialog aria-label="New bus" on.close={on.close()}>
    <form
      edits={edit @draft}
      key={1}
      on.submit={
        _ = await Server.buses.add(form)
        on.close()
      }
    >
      <Adding title="New bus" on.cancel={on.close()}>
        <BusFields bus={edit @draft} villages={villages}/>
      </Adding>
    </form>
  </dialog.Dialog>
}

pub view BusEditor(saved: SavedBus, villages: List<ListedArea>, on.close) {
  var draft = Draft.of(saved.bus)

  <dialog.Dialog aria-label="Bus" on.close={on.close()}>
    <form
      edits={edit @draft}
      key={saved.id}
      on.submit={
        await Server.buses.update(saved.id, form)
        on.close()
      }
    >
      <Editing
        saved={saved}
        name={saved.bus.name}
        on.remove={await Server.buses.remove(value)}
        on.cancel={on.close()}
      >
        <BusFields bus={edit @draft} villages={villages}/>
      </Editing>
    </form>
  </dialog.Dialog>
}

view BusFields(edit bus: Draft<BusForm>, villages: List<ListedArea>) {
  <div class="pair">
    <Field label="Name" value={edit @bus.name} required autofocus/>
    <Field label="Travel time in minutes" inputmode="numeric" value={edit @bus.minutes} required/>
    <AreaSelect label="From" area_id={edit @bus.from_id} all_areas={villages}/>
    <AreaSelect label="To" area_id={edit @bus.to_id} all_areas={villages}/>
  </div>
  <div>
    <label>
      "Departures"
      <textarea placeholder="9:30, 12:00, 17:15" value={edit @bus.departures} required></textarea>
    </label>
  </div>
  <p class="muted">
    "These are for every day, in any order. To take out one of today's, cancel it under Lifts."
  </p>
}
