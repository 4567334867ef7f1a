import server/access_test { Customer }
import server/scenarios { anonymous }
import server/two_worlds
import ./account { joined, signed_in }
import ./main { play }
import ./people { invited }

// This fails if a user can see or change what's another's, or use what's only for controllers. It
// finds each export by itself.
test "each route keeps users apart" with scenarios {
  set_time_limit(5m)
  access_test.run(play, set_up_users, [
    :shared("/_calls/account/join"),
    :shared("/_calls/reset/*"),
    :shared("/_calls/today/*"),
  ])
}

// This plays a scene twice, changing only a secret, and fails if any route then sends an outsider
// something different.
test "only a controller can tell what someone's email address is" with scenarios {
  set_time_limit(5m)
  two_worlds.run(play, worlds => {
    (controller, (bo, _)) = (signed_in("controller"), invited("bo", :attendant))
    _ = worlds.secretly_either(
      owner: controller,
      outsiders: [bo, anonymous()],
      () => controller.post_call(Server.people.invite("Ann", "ann@example.com", :visitor)),
      () => controller.post_call(Server.people.invite("Ann", "amy@example.com", :visitor)),
    )
  })
}

const only_for_controllers = """
  /_calls/people/* /_calls/areas/* /_calls/links/* /_calls/sample/* /_calls/postings/*
  """

// This is called for each of two users, on one server.
fn set_up_users(name: Str) -> Customer {
  (user, signed_out, controller) = (joined(name), joined("old-{name}"), signed_in("controller"))
  expect signed_out.post("/_calls/sign_out", "").status() == 204
  ((attendant, _), (leaver, leaver_id)) =
    (invited("gate-{name}", :attendant), invited("left-{name}", :controller))
  Customer {
    people: [user],
    staff: [copy controller],
    staff_only: [only_for_controllers],
    refused: [(signed_out, "/_calls/account/profile"), (attendant, only_for_controllers)],
    leavers: [(leaver, controller.new_call(Server.people.set_disabled(leaver_id, true)))],
  }
}
