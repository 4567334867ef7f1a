// The form that adds an area or edits one.
import calls
import editing { Draft }
import widgets/dialog
import ../../share/resort { Area }
import ../../src/areas { ListedArea }
import ./layout { Field }

pub view AreaDialog(listed: ListedArea?, on.close) {
  <dialog.Dialog aria-label="Area" on.close={on.close()}>
    match listed {
      some(saved) => <AreaEditor listed={saved} key={saved.id} on.close={on.close()}/>
      none => <NewArea on.close={on.close()}/>
    }
  </dialog.Dialog>
}

view NewArea(on.close) {
  var draft = Draft<Area>.blank()

  <form
    edits={edit @draft}
    key={1}
    on.submit={
      _ = await Server.areas.add(form)
      on.close()
    }
  >
    <h2>"New area"</h2>
    <AreaFields area={edit @draft}/>
    <footer>
      <button type="button" on.click={on.close()}>"Cancel"</button>
      <button class="primary">"Save"</button>
    </footer>
  </form>
}

view AreaEditor(listed: ListedArea, on.close) {
  var draft = Draft.of(listed.area)
  live decision = calls.deciding_on(listed)

  fn remove() {
    if await dialog.confirm(
      "Remove {listed.area.name}?",
      accept: "Remove it",
      is_destructive: true,
    ) {
      await Server.areas.remove(@decision.seen)
    }
  }

  <form
    edits={edit @draft}
    key={listed.id}
    on.submit={
      await Server.areas.update(listed.id, form)
      on.close()
    }
  >
    <h2>"Edit {listed.area.name}"</h2>
    <AreaFields area={edit @draft}/>
    <footer>
      <button type="button" class="ghost danger apart" on.click={await remove()}>"Remove"</button>
      <button type="button" on.click={on.close()}>"Cancel"</button>
      <button class="primary">"Save"</button>
    </footer>
  </form>
}

view AreaFields(edit area: Draft<Area>) {
  <Field label="Name" value={edit @area.name} required autofocus/>
  <Field label="Altitude in metres" inputmode="numeric" value={edit @area.altitude} required/>
  <Field
    label="Left to right on the map"
    type="range"
    min="0"
    max="100"
    value={edit @area.position}
  />
  <label><input type="checkbox" checked={edit @area.is_village}/> "People stay here"</label>
}
