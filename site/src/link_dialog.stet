// The forms that add a lift or a run, and edit one.
import editing { Draft }
import widgets/dialog
import ../../share/resort { Kind, Link }
import ../../src/areas { ListedArea }
import ../../src/links { SavedLink }
import ./layout { Field }
import ./resort_form { Adding, AreaSelect, Editing }

pub view NewLink(all_areas: List<ListedArea>, on.close) {
  var draft = Draft<Link>.blank()

  <dialog.Dialog aria-label="New lift or run" on.close={on.close()}>
    <form
      edits={edit @draft}
      key={1}
      on.submit={
        _ = await Server.links.add(form)
        on.close()
      }
    >
      <Adding title="New lift or run" on.cancel={on.close()}>
        <LinkFields link={edit @draft} all_areas={all_areas}/>
      </Adding>
    </form>
  </dialog.Dialog>
}

pub view LinkEditor(saved: SavedLink, all_areas: List<ListedArea>, on.close) {
  var draft = Draft.of(saved.link)

  <dialog.Dialog aria-label="Lift or run" on.close={on.close()}>
    <form
      edits={edit @draft}
      key={saved.id}
      on.submit={
        await Server.links.update(saved.id, form)
        on.close()
      }
    >
      <Editing
        saved={saved}
        name={saved.link.name}
        on.remove={await Server.links.remove(value)}
        on.cancel={on.close()}
      >
        <LinkFields link={edit @draft} all_areas={all_areas}/>
      </Editing>
    </form>
  </dialog.Dialog>
}

view LinkFields(edit link: Draft<Link>, all_areas: List<ListedArea>) {
  live can_be_two_way = @link.kind.value()?.can_be_two_way == true

  <div class="pair">
    <Field label="Name" value={edit @link.name} required autofocus/>
    <div>
      <label>
        "Kind"
        <select
          value={edit @link.kind}
          required
          on.change={if not @can_be_two_way { @link.is_two_way.set(false) }}
        >
          <option value="">"Choose…"</option>
          for kind in Kind.all { <option value={kind.name}>{kind.title}</option> }
        </select>
      </label>
    </div>
    <AreaSelect label="From" area_id={edit @link.from_id} all_areas={all_areas}/>
    <AreaSelect label="To" area_id={edit @link.to_id} all_areas={all_areas}/>
    <Field label="Travel time in minutes" inputmode="numeric" value={edit @link.minutes} required/>
    <Field label="Closes at" type="time" value={edit @link.closes} required/>
  </div>
  if @can_be_two_way {
    <label>
      <input type="checkbox" checked={edit @link.is_two_way}/> "It carries people both ways"
    </label>
  }
}
