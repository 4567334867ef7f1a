import calls { Edit, Seen }
import server/access_test { Customer }
import server/scenarios { Reply, TestClient, anonymous }
import server/two_worlds
import ../share/clock { at }
import ../share/journey { Ability }
import ../share/resort { Area, Bus, Link }
import ./account { joined, signed_in }
import ./areas
import ./buses { BusForm, SavedBus }
import ./cancellations { cancelling, restoring }
import ./gates { every_report }
import ./cut_offs
import ./holds { press_hold }
import ./links { SavedLink }
import ./main { play }
import ./opening { open_at }
import ./people { invited }
import ./postings { attendant_of }
import ./sample { open_resort }
import ./stays
import ./today { status_now }
import ./trips
import ./orders

// This fails if a user can see or change what's another's, or use what's only for controllers. It
// finds each export by itself.
test "each route keeps users apart" with scenarios {
  set_time_limit(5m)
  access_test.run(play, set_up_users, [
    :shared("/_calls/account/join"),
    :shared("/_calls/reset/*"),
    :shared("/_calls/today/*"),
    :shared("/_calls/trips/plan"),
    :shared_input("/_calls/stays/remember", "village_id"),
  ])
}

// These play a scene twice, changing only a secret, and fail if any route then sends an outsider
// something different. two_worlds makes up most calls itself, and the scenes send the others.
test "only a controller can tell what someone's email address is" with scenarios {
  set_time_limit(5m)
  two_worlds.run(play, worlds => {
    controller = signed_in("controller")
    (village_id, lift_id) = add_village_and_lift(controller, "bo")
    (bo, cy) = (attendant_of("bo", [lift_id]), joined("cy"))
    _ = worlds.secretly_either(
      owner: controller,
      outsiders: [bo, cy, anonymous()],
      () => controller.post_call(Server.people.invite("Ann", "ann@example.com", :visitor)),
      () => controller.post_call(Server.people.invite("Ann", "amy@example.com", :visitor)),
    )

    ann_id = invitee_id(controller)
    for (outsider, status) in [(copy bo, 403), (copy cy, 403), (anonymous(), 401)] {
      expect outsider.post_call(Server.people.withdraw(ann_id)).status() == status
      expect outsider.post_call(Server.sample.load()).status() == status
      expect are_all(try_opening_and_warning(outsider, lift_id), status)
      _ = outsider.send(Server.trips.plan(status_now(lift_id).link.to_id, village_id, :black))
    }

    expect are_all(try_lift_changes(anonymous(), lift_id), 401)
    expect are_all(try_lift_changes(cy, lift_id), 403)
    expect refusals(try_lift_changes(bo, lift_id)) == refused_to_attendants
    for (outsider, status) in [(copy bo, 403), (copy cy, 403), (anonymous(), 401)] {
      expect are_all(try_bus_changes(outsider), status)
    }
  })
}

test "not even a controller can tell where a visitor is staying" with scenarios {
  set_time_limit(5m)
  two_worlds.run(play, worlds => {
    (controller, ann, bo) = (open_resort(), joined("ann"), joined("bo"))
    _ = worlds.secretly_either(
      owner: ann,
      outsiders: [controller, bo, anonymous()],
      () => ann.post_call(Server.stays.remember("arvenried", :blue)),
      () => ann.post_call(Server.stays.remember("tschuggen", :red, true)),
    )

    for outsider in [copy controller, copy bo, anonymous()] {
      for (home_id, ability) in [("arvenried", Ability.blue), ("tschuggen", Ability.red)] {
        _ = outsider.send(Server.trips.plan("mittelgrat", home_id, ability, ability is :red))
      }
    }

    // This is the lift to the village where she's staying in the first world.
    expect are_all(try_opening_and_warning(anonymous(), "arvenbahn"), 401)
    expect are_all(try_opening_and_warning(bo, "arvenbahn"), 403)
    expect are_all(try_opening_and_warning(controller, "arvenbahn"), 200)
    expect are_all(try_lift_changes(anonymous(), "arvenbahn"), 401)
    expect are_all(try_lift_changes(bo, "arvenbahn"), 403)
    controller.send(Server.gates.report_early_close("arvenbahn", Seen.of(none), none))

    // A controller's early closing has to be an order.
    expect refusals(try_lift_changes(controller, "arvenbahn")) == ["gates.report_early_close: 400"]
    for (outsider, status) in [(anonymous(), 401), (copy bo, 403), (copy controller, 200)] {
      expect are_all(try_bus_changes(outsider), status)
    }

    // Cy chooses a password by a mailed link and is given a lift, and Di's invitation is withdrawn.
    _ = attendant_of("cy", ["seelift"])
    controller.send(Server.people.invite("Di", "di@example.com", :visitor))
    controller.send(Server.people.withdraw(invitee_id(controller)))
  })
}

// The test above would be too large with a fourth outsider.
test "nor can the attendant of the lift to their village" with scenarios {
  set_time_limit(5m)
  two_worlds.run(play, worlds => {
    (_, ann, bo) = (open_resort(), joined("ann"), attendant_of("bo", ["arvenbahn"]))
    _ = worlds.secretly_either(
      owner: ann,
      outsiders: [bo],
      () => ann.post_call(Server.stays.remember("arvenried", :blue)),
      () => ann.post_call(Server.stays.remember("tschuggen", :red, true)),
    )

    for (home_id, ability) in [("arvenried", Ability.blue), ("tschuggen", Ability.red)] {
      _ = bo.send(Server.trips.plan("mittelgrat", home_id, ability, ability is :red))
    }

    expect are_all(try_opening_and_warning(bo, "arvenbahn"), 403)
    expect refusals(try_lift_changes(bo, "arvenbahn")) == refused_to_attendants
    expect are_all(try_bus_changes(bo), 403)
  })
}

fn invitee_id(controller: TestClient) -> Text {
  copy (controller.send(Server.people.list("")).first_where(it => it.is_invited) else never).id
}

// Each call's name, and its reply.
type Replies = List<(Text, Reply)>

fn are_all(replies: Replies, status: Int) -> Bool { replies.all(it => it.1.status() == status) }

fn refusals(replies: Replies) -> List<Text> {
  replies.filter(it => it.1.status() != 200).map(((name, reply)) => "{name}: {reply.status()}")
}

const refused_to_attendants: List<Text> = [
  "orders.close_early: 403",
  "links.add: 403",
  "links.update: 403",
  "links.remove: 403",
]

// The calls about a lift whose inputs have to agree, so that two_worlds can't make them up.
fn try_lift_changes(client: TestClient, id: Str) -> Replies {
  link = status_now(id).link
  (another, slower) = (Link { ..link, name: "Another" }, Link { ..link, minutes: 30 })
  reporting = Server.gates.report_early_close(id, Seen.of(none), at("15:00"))
  ordering = Server.orders.close_early(id, Seen.of(none), at("14:00"))
  removing = Server.links.remove(Seen.of(SavedLink { id, link: slower }))
  [
    ("holds.if_held", client.post_call(Server.holds.if_held(id, 23 * 60))),
    ("holds.hold", client.post_call(press_hold(id))),
    ("gates.report_early_close", client.post_call(reporting)),
    ("orders.close_early", client.post_call(ordering)),
    ("links.add", client.post_call(Server.links.add(another))),
    ("links.update", client.post_call(Server.links.update(id, Edit.of(link, slower)))),
    ("links.remove", client.post_call(removing)),
  ]
}

// The same for the first bus.
fn try_bus_changes(client: TestClient) -> Replies {
  status = copy anonymous().send(Server.today.buses())[0]
  Bus { name, from_id, to_id, minutes, departures } = status.bus
  typed = departures.map(it => clock.text(it)).join(", ")
  bus = BusForm { name, from_id, to_id, minutes, departures: typed }
  (id, departs) = (status.id, departures[0])
  (another, slower) = (BusForm { ..bus, name: "Another bus" }, BusForm { ..bus, minutes: 30 })
  removing = Server.buses.remove(Seen.of(SavedBus { id, bus: slower }))
  [
    ("cut_offs.if_cancelled", client.post_call(Server.cut_offs.if_cancelled(id, departs))),
    ("cancellations.cancel", client.post_call(cancelling(id, clock.text(departs)))),
    ("cancellations.restore", client.post_call(restoring(id, clock.text(departs)))),
    ("buses.add", client.post_call(Server.buses.add(another))),
    ("buses.update", client.post_call(Server.buses.update(id, Edit.of(bus, slower)))),
    ("buses.remove", client.post_call(removing)),
  ]
}

fn try_opening_and_warning(client: TestClient, id: Str) -> Replies {
  asking = Server.cut_offs.if_closed_early(id, at("10:30"))
  [
    ("opening.set", client.post_call(open_at("09:00"))),
    ("cut_offs.if_closed_early", client.post_call(asking)),
  ]
}

const only_for_controllers = """
  /_calls/people/* /_calls/areas/* /_calls/links/* /_calls/sample/* /_calls/postings/*
  /_calls/opening/* /_calls/orders/* /_calls/cut_offs/* /_calls/log/* /_calls/buses/*
  /_calls/cancellations/*
  """

// This is called for each of two attendants, on one server. Each has a lift of their own.
fn set_up_users(name: Str) -> Customer {
  (controller, signed_out) = (signed_in("controller"), joined("old-{name}"))
  expect signed_out.post("/_calls/sign_out", "").status() == 204
  guest = joined("guest-{name}")
  (leaver, leaver_id) = invited("left-{name}", :controller)

  (village_id, lift_id) = add_village_and_lift(controller, name)
  attendant = attendant_of(name, [lift_id])
  _ = attendant.send(Server.holds.if_held(lift_id, 23 * 60 + 10))
  attendant.send(press_hold(lift_id))
  for report in every_report(lift_id) { attendant.send(report) }
  attendant.send(Server.stays.remember(village_id, :red))
  Customer {
    people: [attendant],
    staff: [copy controller],
    staff_only: [only_for_controllers],
    refused: [
      (signed_out, "/_calls/account/profile"),
      (
        guest,
        "{only_for_controllers} /_calls/holds/* /_calls/gates/* except /_calls/gates/mine /_calls/gates/overview",
      ),
    ],
    leavers: [(leaver, controller.new_call(Server.people.set_disabled(leaver_id, true)))],
  }
}

fn add_village_and_lift(controller: TestClient, name: Str) -> (Text, Text) {
  village = Area { name: "{name} village", altitude: 1_000, is_village: true }
  from_id = controller.send(Server.areas.add(village))
  to_id = controller.send(Server.areas.add(Area { ..village, name: "{name} hamlet" }))

  // Those two get a bus, so only this one can stop being a village.
  farm = Area { ..village, name: "{name} farm" }
  farm_id = controller.send(Server.areas.add(farm))
  _ = controller.send(Server.areas.update(farm_id, Edit.of(farm, Area {
    ..farm,
    is_village: false,
  })))

  bus = BusForm { name: "{name} bus", from_id, to_id, minutes: 5, departures: "23:00" }
  _ = controller.send(Server.buses.add(bus))
  lift = Link { name, kind: :gondola, from_id, to_id, minutes: 5, closes: at("23:00") }
  (from_id, controller.send(Server.links.add(lift)))
}
