import test_tabs { css, role }
import server/scenarios { TestClient }
import ./account { signed_in }
import ./main { play }
import ./people { invited }
import ./sample { open_resort }

with scenarios

// Returns a new attendant for these lifts.
pub fn attendant_of(name: Str, lift_ids: [Str]) -> TestClient {
  (controller, (attendant, id)) = (signed_in("controller"), invited(name, :attendant))
  for lift_id in lift_ids { controller.send(Server.postings.add(lift_id, id)) }
  attendant
}

fn staffed_lifts(controller: TestClient) -> List<Text> {
  lifts = controller.send(Server.postings.list())
  lifts.filter(lift => not lift.attendant_ids.is_empty()).map(lift => copy lift.name)
}

test "a controller gives an attendant two lifts, and takes one away" with test_tabs {
  play(() => {
    controller = open_resort()
    _ = attendant_of("ann", [])
    tab = controller.open_tab("/people")
    for name in ["Seelift", "Gratlift"] {
      tab.type("Lifts of ann", name)
      tab.click(role(:option, name))
    }

    expect staffed_lifts(controller) == ["Gratlift", "Seelift"]
    expect tab.has_text(css(".unstaffed"), "Firnbahn, Gamslift, Luzibahn, Murmellift, Sunnelift")
    tab.click(css(".chip:first-child .chip-remove"))
    expect staffed_lifts(controller) == ["Seelift"]
  })
}

test "only an attendant is given a lift, and only until their role changes" {
  play(() => {
    (controller, (_, id)) = (open_resort(), invited("ann"))
    expect controller.send(Server.postings.add("seelift", id)) fails e
      and e.message == "Only an attendant can be given a lift."

    controller.send(Server.people.set_role(id, :attendant))
    expect controller.send(Server.postings.add("seeweg", id)) fails e
      and e.message == "Only lifts have attendants."
    controller.send(Server.postings.add("seelift", id))
    _ = attendant_of("bo", ["eislift"])

    controller.send(Server.people.set_role(id, :visitor))
    expect staffed_lifts(controller) == ["Eislift"]
  })
}
