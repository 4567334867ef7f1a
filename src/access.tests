import server/access_test { Customer }
import server/scenarios { TestClient, anonymous }
import server/two_worlds
import ../share/clock { at }
import ../share/resort { Area, Link }
import ./account { joined, signed_in }
import ./gates { every_report }
import ./main { play }
import ./people { invited }
import ./postings { attendant_of }
import ./sample { open_resort }
import ./stays
import ./areas

// This fails if a user can see or change what's another's, or use what's only for controllers. It
// finds each export by itself.
test "each route keeps users apart" with scenarios {
  set_time_limit(5m)
  access_test.run(play, set_up_users, [
    :shared("/_calls/account/join"),
    :shared("/_calls/reset/*"),
    :shared("/_calls/today/*"),
    :shared("/_calls/trips/plan"),
    :shared_input("/_calls/stays/remember", "village_id"),
  ])
}

// This plays a scene twice, changing only a secret, and fails if any route then sends an outsider
// something different.
test "only a controller can tell what someone's email address is" with scenarios {
  set_time_limit(5m)
  two_worlds.run(play, worlds => {
    (controller, (bo, _)) = (signed_in("controller"), invited("bo", :attendant))
    _ = worlds.secretly_either(
      owner: controller,
      outsiders: [bo, anonymous()],
      () => controller.post_call(Server.people.invite("Ann", "ann@example.com", :visitor)),
      () => controller.post_call(Server.people.invite("Ann", "amy@example.com", :visitor)),
    )
  })
}

test "not even a controller can tell where a visitor is staying" with scenarios {
  set_time_limit(5m)
  two_worlds.run(play, worlds => {
    (controller, ann, bo) = (open_resort(), joined("ann"), joined("bo"))
    _ = worlds.secretly_either(
      owner: ann,
      outsiders: [controller, bo, anonymous()],
      () => ann.post_call(Server.stays.remember("arvenried", :blue)),
      () => ann.post_call(Server.stays.remember("tschuggen", :red)),
    )
  })
}

const only_for_controllers = """
  /_calls/people/* /_calls/areas/* /_calls/links/* /_calls/sample/* /_calls/postings/*
  /_calls/orders/* /_calls/cut_offs/* /_calls/log/*
  """

// This is called for each of two attendants, on one server. Each has a lift of their own.
fn set_up_users(name: Str) -> Customer {
  (controller, signed_out) = (signed_in("controller"), joined("old-{name}"))
  expect signed_out.post("/_calls/sign_out", "").status() == 204
  (leaver, leaver_id) = invited("left-{name}", :controller)

  (village_id, lift_id) = add_village_and_lift(controller, name)
  attendant = attendant_of(name, [lift_id])
  for report in every_report(lift_id) { attendant.send(report) }
  attendant.send(Server.stays.remember(village_id, :red))
  Customer {
    people: [attendant],
    staff: [copy controller],
    staff_only: [only_for_controllers],
    refused: [
      (signed_out, "/_calls/account/profile"),
      (joined("guest-{name}"), "{only_for_controllers} /_calls/gates/* except /_calls/gates/mine"),
    ],
    leavers: [(leaver, controller.new_call(Server.people.set_disabled(leaver_id, true)))],
  }
}

fn add_village_and_lift(controller: TestClient, name: Str) -> (Text, Text) {
  village = Area { name: "{name} village", altitude: 1_000, is_village: true }
  from_id = controller.send(Server.areas.add(village))
  to_id = controller.send(Server.areas.add(Area { ..village, name: "{name} hamlet" }))
  lift = Link { name, kind: :gondola, from_id, to_id, minutes: 5, closes: at("23:00") }
  (from_id, controller.send(Server.links.add(lift)))
}
