// The field in which a controller chooses an attendant's lifts.
import text_search
import widgets/combobox { MultiSelect, Option }
import ../../src/people { Person }
import ../../src/postings { StaffedLift }

fn option_for(lift: StaffedLift) -> Option { Option { value: lift.id, label: lift.name } }

pub view LiftPicker(attendant: Person, lifts: List<StaffedLift>) {
  var search = ""
  live chosen = lifts.filter(lift => lift.attendant_ids.has(attendant.id)).map(option_for)
  live offered = lifts.filter(lift => text_search.contains(lift.name, @search)).map(option_for)

  // Only the difference is sent, so this can't undo what another controller has just done.
  fn change_to(wanted: List<Option>) {
    for lift in wanted {
      if not @chosen.has(lift) { Server.postings.add(lift.value, attendant.id) }
    }

    for lift in @chosen {
      if not wanted.has(lift) { Server.postings.remove(lift.value, attendant.id) }
    }
  }

  <div class="lift-picker">
    <MultiSelect
      aria-label="Lifts of {attendant.name}"
      placeholder="Add a lift"
      chosen={@chosen}
      options={@offered}
      on.search={@search = value}
      on.change={change_to(value)}
    />
  </div>
}
