// The controller's list of accounts.
import avatar { Avatar }
import icons { Icon }
import widgets/menus
import ../../src/people { Person }
import ../../src/postings { StaffedLift }
import ../../src/roles { Role }
import ./layout { Field, Wide }
import ./lift_picker { LiftPicker }

view PeopleScreen(edit search: Text = "") at "/people" in Wide {
  live team = await Server.people.list("")
  live found = await Server.people.list(@search)
  live lifts = await Server.postings.list()
  live active_ids = @team.filter(it => not it.is_disabled).map(it => copy it.id)
  live unstaffed = @lifts.filter(lift => not lift.attendant_ids.any(id => @active_ids.has(id)))

  <title>"People"</title>
  <h1>"People"</h1>
  if not @unstaffed.is_empty() {
    <p class="alert warning unstaffed">
      "Nobody attends {@unstaffed.map(lift => copy lift.name).join(", ")}."
    </p>
  }
  <div class="columns">
    <div class="stack wide">
      <input
        type="search"
        aria-label="Find anyone"
        placeholder="Find a visitor or a colleague, by name or email"
        value={edit @search}
      />
      if @found.is_empty() { <p class="empty">"Nobody matches that."</p> }
      <ul class="list people">
        for person in @found.sorted_by(it => -Int(it.role)) {
          <PersonRow person={person} lifts={@lifts}/>
        }
      </ul>
    </div>
    <div><InviteForm/></div>
  </div>
}

view PersonRow(person: Person, lifts: List<StaffedLift>) {
  <li tabindex="-1">
    <Avatar name={person.name}/>
    <div>{person.name} <small>{person.email}</small></div>
    if person.is_invited { <span class="badge warning">"Invited"</span> }
    if person.is_disabled { <span class="badge danger">"Disabled"</span> }
    <span class="badge">{person.role.title}</span>
    if person.may_change { <PersonMenu person={person}/> }
    if person.role is :attendant { <LiftPicker attendant={person} lifts={lifts}/> }
  </li>
}

view PersonMenu(person: Person) {
  <menus.Menu class="ghost icon" aria-label="Change {person.email}">
    view label() { <Icon name={icons.ellipsis}/> }
    for role in Role.all.filter(it => it != person.role) key role {
      <menus.MenuItem on.click={Server.people.set_role(person.id, role)}>
        "Make {role.name}"
      </menus.MenuItem>
    }
    <menus.MenuItem on.click={Server.people.set_disabled(person.id, not person.is_disabled)}>
      if person.is_disabled { "Enable" } else { "Disable" }
    </menus.MenuItem>
    if person.is_invited {
      <menus.MenuItem on.click={Server.people.withdraw(person.id)}>
        "Withdraw the invitation"
      </menus.MenuItem>
    }
  </menus.Menu>
}

view InviteForm() {
  <form
    class="card"
    on.submit={
      await Server.people.invite(form)
      form.reset()
    }
  >
    <h2>"Invite someone"</h2>
    <Field label="Their name" name="name" required autocomplete="off"/>
    <Field label="Their email" name="email" type="email" required autocomplete="off"/>
    <label>
      "Their role"
      <select name="role" value="attendant">
        for role in Role.all key role { <option value={role}>{role.title}</option> }
      </select>
    </label>
    <p class="muted">"A controller can demote or disable any other controller, including you."</p>
    <button class="primary">"Invite"</button>
  </form>
}
