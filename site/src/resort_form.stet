// What the forms for an area, a lift or run, and a bus have in common. Each still has its own two
// <form> tags, since one has to be in the view that has its draft. A single form with a draft of an
// optional would lose the message for a blank name.
import calls { Seen }
import editing { Draft }
import widgets/dialog
import ../../src/areas { ListedArea }

// The inside of a form that adds something. Its children are the fields.
pub view Adding(title: Str, children: view(), on.cancel) {
  <h2>{title}</h2>
  children()
  <footer><CancelAndSave on.cancel={on.cancel()}/></footer>
}

// The same for one that edits or removes it. `name` is the saved one, whatever has been typed.
pub view Editing<T: Copy + Owned + Equal>(
  saved: T,
  name: Str,
  children: view(),
  on.remove: Seen<T>,
  on.cancel,
) {
  live decision = calls.deciding_on(saved)

  fn remove() {
    if await dialog.confirm("Remove {name}?", accept: "Remove it", is_destructive: true) {
      await on.remove(@decision.seen)
    }
  }

  <h2>"Edit {name}"</h2>
  children()
  <footer>
    <button type="button" class="ghost danger apart" on.click={await remove()}>"Remove"</button>
    <CancelAndSave on.cancel={on.cancel()}/>
  </footer>
}

view CancelAndSave(on.cancel) {
  <button type="button" on.click={on.cancel()}>"Cancel"</button>
  <button class="primary">"Save"</button>
}

pub view AreaSelect(label: Str, edit area_id: Draft<Text>, all_areas: List<ListedArea>) {
  <div>
    <label>
      {label}
      <select value={edit @area_id} required>
        <option value="">"Choose…"</option>
        for listed in all_areas { <option value={listed.id}>{listed.area.name}</option> }
      </select>
    </label>
  </div>
}
