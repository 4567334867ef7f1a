// The forms that add an area, and edit one.
import editing { Draft }
import widgets/dialog
import ../../share/resort { Area }
import ../../src/areas { ListedArea }
import ./layout { Field }
import ./resort_form { Adding, Editing }

pub view NewArea(on.close) {
  var draft = Draft<Area>.blank()

  <dialog.Dialog aria-label="Area" on.close={on.close()}>
    <form
      edits={edit @draft}
      key={1}
      on.submit={
        _ = await Server.areas.add(form)
        on.close()
      }
    >
      <Adding title="New area" on.cancel={on.close()}>
        <AreaFields area={edit @draft}/>
      </Adding>
    </form>
  </dialog.Dialog>
}

pub view AreaEditor(saved: ListedArea, on.close) {
  var draft = Draft.of(saved.area)

  <dialog.Dialog aria-label="Area" on.close={on.close()}>
    <form
      edits={edit @draft}
      key={saved.id}
      on.submit={
        await Server.areas.update(saved.id, form)
        on.close()
      }
    >
      <Editing
        saved={saved}
        name={saved.area.name}
        on.remove={await Server.areas.remove(value)}
        on.cancel={on.close()}
      >
        <AreaFields area={edit @draft}/>
      </Editing>
    </form>
  </dialog.Dialog>
}

view AreaFields(edit area: Draft<Area>) {
  <Field label="Name" value={edit @area.name} required autofocus/>
  <Field label="Altitude in metres" inputmode="numeric" value={edit @area.altitude} required/>
  <Field
    label="Left to right on the map"
    type="range"
    min="0"
    max="100"
    value={edit @area.position}
  />
  <label><input type="checkbox" checked={edit @area.is_village}/> "People stay here"</label>
}
