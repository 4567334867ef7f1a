// Where a controller describes the resort.
import editing { Draft }
import icons { Icon }
import time { TimeOfDay }
import ../../share/clock
import ../../share/status { LinkStatus }
import ../../src/areas { ListedArea }
import ../../src/buses
import ../../src/links
import ../../src/opening
import ../../src/sample
import ../../src/today
import ./area_dialog { AreaEditor, NewArea }
import ./bus_table { BusTable }
import ./layout { Field, Wide }
import ./link_table { LinkTable }
import ./resort_list { EditButton, ListHeader, OpenForm, is_editing }
import ./resort_map { ResortMap }

view ResortScreen() at "/resort" in Wide {
  live all_areas = await Server.areas.list()
  live all_links = await Server.links.list()
  live all_buses = await Server.buses.list()
  live statuses = await Server.today.statuses()
  live opening_time = await Server.opening.get()

  <title>"Resort"</title>
  <header>
    <hgroup>
      <h1>"Resort"</h1><p>"The areas, and the lifts, runs and buses that link them"</p>
    </hgroup>
    if @all_areas.is_empty() {
      <button class="primary" on.click={await Server.sample.load()}>"Load a sample resort"</button>
    }
  </header>
  <Opening saved={@opening_time}/>
  <AreaList all_areas={@all_areas} statuses={@statuses} opens={clock.minute_of(@opening_time)}/>
  <LinkTable all_links={@all_links} all_areas={@all_areas}/>
  <BusTable all_buses={@all_buses} villages={@all_areas.filter(it => it.area.is_village)}/>
}

view Opening(saved: TimeOfDay) {
  var draft = Draft.of(saved)

  <section class="opening">
    <header>
      <hgroup>
        <h2>"Opens at {clock.text(clock.minute_of(saved))}"</h2>
        <p>"That goes for every lift and run. A new time counts at once, so today too."</p>
      </hgroup>
    </header>
    <form
      class="inline-form"
      edits={edit @draft}
      key={1}
      on.submit={await Server.opening.set(form)}
    >
      <Field label="Opens every day at" type="time" value={edit @draft} required/>
      <button>"Set opening"</button>
    </form>
  </section>
}

view AreaList(all_areas: List<ListedArea>, statuses: List<LinkStatus>, opens: Int) {
  var open: OpenForm? = none

  <section>
    <ListHeader title="Areas" add_label="Add an area" open={edit @open}/>
    if all_areas.is_empty() {
      <p class="empty">"Begin with the villages, and the places where lifts and runs meet."</p>
    } else {
      <div class="columns">
        <ul class="list areas">
          for listed in all_areas {
            <AreaRow listed={listed} open={edit @open}/>
          }
        </ul>
        <div>
          // This is the morning's map, before anything has closed for the day.
          <ResortMap
            all_areas={all_areas}
            statuses={statuses}
            minute={opens}
            on.pick={@open = :editing(value)}
          />
        </div>
      </div>
    }
    if @open is some(:adding) {
      <NewArea on.close={@open = none}/>
    }
    if all_areas.first_where(it => is_editing(@open, it.id)) is some(listed) {
      <AreaEditor saved={listed} key={listed.id} on.close={@open = none}/>
    }
  </section>
}

view AreaRow(listed: ListedArea, edit open: OpenForm?) {
  area = listed.area

  <li>
    <Icon name={if area.is_village { icons.house } else { icons.mountain }}/>
    <div>
      "{area.name} "
      <small>
        if area.is_village { "Village, " } "{area.altitude.with_commas()} m"
      </small>
    </div>
    <EditButton id={listed.id} name={area.name} open={edit @open}/>
  </li>
}
