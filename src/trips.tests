// The answers here were worked out by hand, from the tables in sample.stet.
import server/scenarios { anonymous }
import ./gates { close_early }
import ./main { play }
import ./orders
import ./sample { open_resort }
import ./today { wait_until }

with scenarios

fn plan_for(from_id: Str, home_id: Str, ability: Ability = :black) -> Plan {
  anonymous().send(Server.trips.plan(from_id, home_id, ability))
}

// Gives each leg's id and the time that it's reached, and then the arrival.
fn timetable(found: Journey?) -> Text {
  route = found else return "none"
  legs = route.legs.map(leg => "{clock.text(leg.reaches)} {leg.link_id}, ")
  "{legs.join("")}{clock.text(route.arrives)}"
}

fn last_way(from_id: Str, home_id: Str, ability: Ability = :black) -> Text {
  timetable(plan_for(from_id, home_id, ability).last)
}

test "the last departure counts each wait on the way, and an early closing further on" {
  play(() => {
    controller = open_resort()
    expect last_way("mittelgrat", "arvenried")
      == "15:37 seeweg, 15:44 seelift, 15:51 panorama, 16:02 arvenbahn, 16:11"

    controller.send(Server.gates.report_wait("seelift", 10))
    expect last_way("mittelgrat", "arvenried")
      == "15:27 seeweg, 15:34 seelift, 15:51 panorama, 16:02 arvenbahn, 16:11"

    controller.send(Server.gates.report_wait("arvenbahn", 5))
    controller.send(close_early("seelift", "15:00"))
    expect last_way("mittelgrat", "arvenried")
      == "14:42 seeweg, 14:49 seelift, 15:06 panorama, 15:17 arvenpiste, 15:29"
  })
}

test "a route goes round a stopped lift and a closed run, until there's no way left" {
  play(() => {
    controller = open_resort()
    expect last_way("mittelgrat", "sankt_luzi") == "16:49 luzibahn, 16:57"
    controller.send(Server.gates.report_stopped("luzibahn", :fault))
    expect last_way("mittelgrat", "sankt_luzi") == "16:29 murmelweg, 16:37 luzipiste, 16:46"
    controller.send(Server.orders.close("luzipiste", :avalanche_risk))
    expect last_way("mittelgrat", "sankt_luzi") == "16:29 seeweg, 16:36 waldweg, 16:51"
    controller.send(Server.orders.close("waldweg", :avalanche_risk))
    expect last_way("mittelgrat", "sankt_luzi") == "none"
  })
}

test "a route keeps to the runs that were asked for, and never rides a chairlift down" {
  play(() => {
    _ = open_resort()
    expect last_way("sunnegg", "tschuggen") == "16:44 kanonenrohr, 16:57"
    expect last_way("sunnegg", "tschuggen", :red) == "16:29 tschuggenbahn, 16:43"
    expect last_way("gamshorn", "arvenried", :lifts_only) == "none"
  })
}

test "someone who is too late is told what's still possible" {
  play(() => {
    _ = open_resort()
    wait_until("16:29")
    expect timetable(plan_for("sunnegg", "tschuggen", :blue).from_now)
      == "16:29 tschuggenbahn, 16:43"
    expect plan_for("sunnegg", "tschuggen", :blue).fallbacks.is_empty()

    wait_until("16:30")
    late = plan_for("sunnegg", "tschuggen", :blue)
    expect late.from_now is none
    expect late.fallbacks.map(it => "{it.village.id} {it.ability.name} {clock.text(it.leave_by)}")
      == ["tschuggen black 16:44"]
  })
}

test "an unknown area, or a home that isn't a village, counts as no choice" {
  play(() => {
    expect plan_for("", "").all_areas.is_empty()
    _ = open_resort()
    expect plan_for("sunnegg", each("moon", "gamshorn")).home is none
    expect plan_for("moon", "tschuggen").from is none
  })
}
