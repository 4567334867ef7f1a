import test_tabs { css, open_tab }
import server/scenarios { TestClient, anonymous, becomes_true, checkpoint }
import ./account { mailed_code, signed_in }
import ./main { play }
import ./people
import ./reset
import ./roles { Role }

// Returns someone whom the controller has invited, and their account's id.
pub fn invited(name: Str, role: Role = :visitor) -> (TestClient, Text) {
  (controller, since) = (signed_in("controller"), checkpoint())
  controller.send(Server.people.invite(name, "{name}@example.com", role))
  anonymous().send(Server.reset.set_password(mailed_code(name, since), "a-password"))
  (signed_in(name), id_of(controller, name))
}

fn id_of(controller: TestClient, name: Str) -> Text {
  found = controller.send(Server.people.list("{name}@example.com"))
  copy (found.first_where(it => it.email == "{name}@example.com") else panic("not listed")).id
}

test "a controller invites another, demotes them, and disables them" with scenarios, test_tabs {
  play(() => {
    (office, since) = (signed_in("controller").open_tab("/account"), checkpoint())
    office.click("People")
    office.type("Their name", "ann")
    office.type("Their email", "ann@example.com")
    office.type("Their role", "Controller")
    office.click("Invite")
    anonymous().send(Server.reset.set_password(mailed_code("ann", since), "a-password"))

    ann = signed_in("ann")
    expect ann.send(Server.people.list("")).size == 2
    office.click("Change ann@example.com")
    office.click("Make visitor")
    expect ann.send(Server.people.list("")) fails e and e.kind is :forbidden
    expect office.count(css(".people > li")) == 1
    office.type("Find anyone", "ANN")
    expect becomes_true(5s, () => office.is_visible("Change ann@example.com"))
    office.click("Change ann@example.com")
    office.click("Disable")
    expect ann.send(Server.people.list("")) fails e and e.kind is :signed_out
  })
}

test "an attendant can't invite anyone, give a role or disable an account" with scenarios {
  play(() => {
    ((ann, ann_id), (_, bo_id)) = (invited("ann", :attendant), invited("bo"))
    inviting = Server.people.invite("cy", "cy@example.com", :visitor)
    expect ann.send(inviting) fails e and e.kind is :forbidden
    expect ann.send(Server.people.set_role(ann_id, :controller)) fails e and e.kind is :forbidden
    expect ann.send(Server.people.set_disabled(bo_id, true)) fails e and e.kind is :forbidden
  })
}

test "a controller can disable another, even the first, but not themselves" with scenarios {
  play(() => {
    ((ann, ann_id), first) = (invited("ann", :controller), signed_in("controller"))
    ann.send(Server.people.set_disabled(id_of(ann, "controller"), true))
    expect first.send(Server.people.list("")) fails e and e.kind is :signed_out
    expect ann.send(Server.people.set_disabled(ann_id, true)) fails e and e.kind is :forbidden
  })
}
