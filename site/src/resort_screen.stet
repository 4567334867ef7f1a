// Where a controller describes the resort.
import icons { Icon }
import ../../src/areas { ListedArea }
import ./area_dialog { AreaDialog }
import ./layout { Wide }
import ./link_table { LinkTable }
import ../../src/links
import ../../src/sample

view ResortScreen() at "/resort" in Wide {
  live all_areas = await Server.areas.list()
  live all_links = await Server.links.list()

  <title>"Resort"</title>
  <header>
    <hgroup><h1>"Resort"</h1><p>"The areas, and the lifts and runs that link them"</p></hgroup>
    if @all_areas.is_empty() {
      <button class="primary" on.click={await Server.sample.load()}>"Load a sample resort"</button>
    }
  </header>
  <AreaList all_areas={@all_areas}/>
  <LinkTable all_links={@all_links} all_areas={@all_areas}/>
}

view AreaList(all_areas: List<ListedArea>) {
  var is_adding = false

  <section>
    <header>
      <h2>"Areas"</h2>
      <button on.click={@is_adding = true}><Icon name={icons.plus}/>"Add an area"</button>
    </header>
    if all_areas.is_empty() {
      <p class="empty">"Begin with the villages, and the places where lifts and runs meet."</p>
    }
    <ul class="list areas">
      for listed in all_areas { <AreaRow listed={listed}/> }
    </ul>
    if @is_adding {
      <AreaDialog listed={none} on.close={@is_adding = false}/>
    }
  </section>
}

view AreaRow(listed: ListedArea) {
  live area = listed.area
  var is_editing = false

  <li>
    <Icon name={if @area.is_village { icons.house } else { icons.mountain }}/>
    <div>
      "{@area.name} "
      <small>
        if @area.is_village { "Village, " } "{@area.altitude.with_commas()} m"
      </small>
    </div>
    <button class="ghost icon" aria-label="Edit {@area.name}" on.click={@is_editing = true}>
      <Icon name={icons.pencil}/>
    </button>
    if @is_editing {
      <AreaDialog listed={listed} on.close={@is_editing = false}/>
    }
  </li>
}
