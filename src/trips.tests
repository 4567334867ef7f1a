// The answers here were worked out by hand, from the tables in sample.stet.
import test_tabs { BrowserTab, css, open_tab, role }
import server/scenarios { anonymous, becomes_true, kill, move_clock, start, wait }
import ./buses { BusForm, edit_bus }
import ./cancellations { cancelling }
import ./cut_offs
import ./gates { report_early_closing }
import ./main { play }
import ./orders { order_early_closing }
import ./postings { attendant_of }
import ./sample { open_resort }
import ./today { wait_until }

with scenarios

fn plan_for(
  from_id: Str,
  home_id: Str,
  ability: Ability = :black,
  uses_buses: Bool = false,
) -> Plan {
  anonymous().send(Server.trips.plan(from_id, home_id, ability, uses_buses))
}

// When the last journey on Red leaves and arrives. The usual one depends on the Seelift.
pub fn last_trip(from_id: Str = "seeboden", home_id: Str = "arvenried") -> Text {
  last = plan_for(from_id, home_id, :red).last else return "none"
  "{clock.text(last.leaves)} to {clock.text(last.arrives)}"
}

// Gives each leg's id and the time that it's reached, and then the arrival.
fn timetable(found: Journey?) -> Text {
  route = found else return "none"
  legs = route.legs.map(leg => "{clock.text(leg.reaches)} {leg.link_id}, ")
  "{legs.join("")}{clock.text(route.arrives)}"
}

fn last_way(from_id: Str, home_id: Str, ability: Ability = :black) -> Text {
  timetable(plan_for(from_id, home_id, ability).last)
}

test "the last departure counts each wait on the way, and an early closing further on" {
  play(() => {
    controller = open_resort()
    expect last_way("mittelgrat", "arvenried")
      == "15:37 seeweg, 15:44 seelift, 15:51 panorama, 16:02 arvenbahn, 16:11"

    controller.send(Server.gates.report_wait("seelift", 10))
    expect last_way("mittelgrat", "arvenried")
      == "15:27 seeweg, 15:34 seelift, 15:51 panorama, 16:02 arvenbahn, 16:11"

    controller.send(Server.gates.report_wait("arvenbahn", 5))
    attendant_of("ann", ["seelift"]).send(report_early_closing("seelift", "15:00"))
    expect last_way("mittelgrat", "arvenried")
      == "14:42 seeweg, 14:49 seelift, 15:06 panorama, 15:17 arvenpiste, 15:29"
  })
}

test "a route goes round a stopped lift and a closed run, until there's no way left" {
  play(() => {
    controller = open_resort()
    expect last_way("mittelgrat", "sankt_luzi") == "16:49 luzibahn, 16:57"
    controller.send(Server.gates.report_stopped("luzibahn", :fault))
    expect last_way("mittelgrat", "sankt_luzi") == "16:29 murmelweg, 16:37 luzipiste, 16:46"
    controller.send(Server.orders.close("luzipiste", :avalanche_risk))
    expect last_way("mittelgrat", "sankt_luzi") == "16:29 seeweg, 16:36 waldweg, 16:51"
    controller.send(Server.orders.close("waldweg", :avalanche_risk))
    expect last_way("mittelgrat", "sankt_luzi") == "none"
  })
}

test "a route keeps to the runs that were asked for, and never rides a chairlift down" {
  play(() => {
    _ = open_resort()
    expect last_way("sunnegg", "tschuggen") == "16:44 kanonenrohr, 16:57"
    expect last_way("sunnegg", "tschuggen", :red) == "16:29 tschuggenbahn, 16:43"
    expect last_way("gamshorn", "arvenried", :lifts_only) == "none"
  })
}

test "someone who is too late is told what's still possible" {
  play(() => {
    _ = open_resort()
    wait_until("16:29")
    expect timetable(plan_for("sunnegg", "tschuggen", :blue).from_now)
      == "16:29 tschuggenbahn, 16:43"
    expect plan_for("sunnegg", "tschuggen", :blue).fallbacks.is_empty()

    wait_until("16:30")
    late = plan_for("sunnegg", "tschuggen", :blue)
    expect late.from_now is none
    expect late.fallbacks.map(it => "{it.village.id} {it.ability.name} {clock.text(it.leave_by)}")
      == ["tschuggen black 16:44"]
  })
}

test "the opening minute is in time, and an area that had to be left before it has no way" {
  play(() => {
    controller = open_resort()
    wait_until("07:00")
    controller.send(order_early_closing("seelift", "08:30"))
    for ability in Ability.all {
      expect last_way("seeboden", "arvenried", ability) == "none"
      expect not plan_for("", "arvenried", ability).leave_by.has("seeboden")
      rows = controller.send(Server.cut_offs.board(ability)).villages[0].cut_offs
      expect (rows.first_where(it => it.name == "Seeboden") else never).leave_by is none
    }

    offers = plan_for("seeboden", "arvenried", :red).fallbacks
    expect offers.map(it => "{it.village.id} {it.ability.name} {clock.text(it.leave_by)}")
      == ["sankt_luzi red 16:44", "tschuggen red 16:00"]

    controller.send(order_early_closing("seelift", "08:31"))
    early = plan_for("seeboden", "arvenried", :red)
    expect timetable(early.last) == "08:30 seelift, 08:37 panorama, 08:48 arvenbahn, 08:57"
    expect early.from_now is none and early.fallbacks.is_empty()
  })
}

test "an unknown area, or a home that isn't a village, counts as no choice" {
  play(() => {
    expect plan_for("", "").all_areas.is_empty()
    _ = open_resort()
    expect plan_for("sunnegg", each("moon", "gamshorn")).home is none
    expect plan_for("moon", "tschuggen").from is none
  })
}

// ## By bus

test "a change of buses needs 3 minutes, and so does starting at the stop" {
  play(() => {
    controller = open_resort()
    wait_until("17:27")
    in_time = plan_for("tschuggen", "arvenried", :lifts_only, uses_buses: true)
    expect timetable(in_time.last) == "17:27 bus_4, 17:42 bus_2, 18:03"
      and in_time.from_now == in_time.last
    expect in_time.last?.legs.map(leg => clock.text(leg.boards)) == ["17:30", "17:45"]

    wait_until("17:28")
    late = plan_for("tschuggen", "arvenried", :lifts_only, uses_buses: true)
    expect late.from_now is none and late.fallbacks.is_empty()

    edit_bus(controller, "bus_4", it => BusForm { ..it, minutes: 13 })
    expect timetable(plan_for("tschuggen", "arvenried", :lifts_only, uses_buses: true).last)
      == "16:02 bus_4, 16:18 bus_2, 16:43"
  })
}

test "a route mixes lifts, runs and buses, and the offers count buses too" {
  play(() => {
    controller = open_resort()
    controller.send(Server.gates.report_stopped("seelift", :wind))
    for departs in ["12:25", "16:25", "17:36"] { controller.send(cancelling("bus_3", departs)) }
    expect timetable(plan_for("arvenalp", "tschuggen", :lifts_only, uses_buses: true).last)
      == "none"
    controller.send(Server.orders.close("gamslift", :wind))
    expect timetable(plan_for("arvenalp", "tschuggen", :blue, uses_buses: true).last)
      == "11:48 arvenbahn, 11:57 bus_1, 12:18 luzibahn, 12:26 murmelweg, 12:34 sunnelift, 12:40 tschuggenbahn, 12:54"

    wait_until("16:00")
    offers = plan_for("arvenalp", "tschuggen", :blue, uses_buses: true).fallbacks
    expect offers.map(it => "{it.village.id} {it.ability.name} {clock.text(it.leave_by)}")
      == ["sankt_luzi blue 16:44", "arvenried blue 16:44"]
  })
}

test "no journey starts before the opening, even by bus" {
  play(() => {
    controller = open_resort()
    wait_until("07:00")
    controller.send(Server.orders.close("seelift", :wind))
    (departs, last) = each(("8:32", "none"), ("8:33", "08:30 bus_2, 08:51"))
    edit_bus(controller, "bus_2", it => BusForm { ..it, departures: "7:30 {departs}" })
    early = plan_for("sankt_luzi", "arvenried", :black, uses_buses: true)
    expect timetable(early.last) == last and early.from_now is none
  })
}

test "a route doesn't take a cancelled bus, even after a restart, until the next day" {
  play(() => {
    controller = open_resort()
    wait_until("15:00")
    controller.send(cancelling("bus_2", "17:45"))
    kill()
    start([])
    expect timetable(plan_for("seeboden", "arvenried", :red, uses_buses: true).last)
      == "16:42 waldweg, 16:57 bus_2, 17:18"
    controller.send(Server.gates.report_wait("luzibahn", 5))
    expect timetable(plan_for("mittelgrat", "arvenried", :lifts_only, uses_buses: true).last)
      == "16:44 luzibahn, 16:57 bus_2, 17:18"

    wait_until("09:00")
    expect timetable(plan_for("seeboden", "arvenried", :red, uses_buses: true).last)
      == "16:44 waldweg, 16:59 bus_2, 18:03"
  })
}

// ## Through the page

pub fn answer(tab: BrowserTab) -> Text { tab.texts(css(".answer")).join("") }

test "a visitor chooses their places, and sees the last departure and its route" with test_tabs {
  play(() => {
    open_resort().send(Server.gates.report_wait("seelift", 10))
    wait_until("14:12")
    tab = open_tab("/")
    tab.type("I'm at", "Firnspitz")
    tab.type("I'm staying in", "Arvenried")
    expect answer(tab)
      == "Leave Firnspitz by 15:20 1 h 08 min left In Arvenried at 16:11, with no time to spare on the way."
    expect tab.texts(css(".route li")) == [
      "15:20 Firnbahn to Mittelgrat Cable car, 7 min Closes 15:30",
      "15:27 Seeweg to Seeboden Blue run, 7 min Closes 16:30",
      "15:34 Seelift to Gamshorn Chairlift, 10 min wait + 7 min Closes 15:45",
      "15:51 Panorama to Arvenalp Blue run, 11 min Closes 16:30",
      "16:02 Arvenbahn to Arvenried Gondola, 9 min Closes 16:45",
      "16:11 Arvenried",
    ]
    expect tab.texts(css(".route .warning")) == ["Closes 15:45"]

    tab.click(role(:tab, "Leave now"))
    expect tab.texts(css(".route time")) == ["14:12", "14:19", "14:26", "14:43", "14:54", "15:03"]
    wait(62s)
    expect tab.texts(css(".route time"))[0] == "14:13"

    tab.click("Lifts")
    tab.click("Way home")
    expect answer(tab).starts_with("Leave Firnspitz by 15:20 1 h 07 min left")
  })
}

test "the link back to Way home adds no choice that the address left out" with test_tabs {
  play(() => {
    _ = open_resort()
    wait_until("15:00")
    (choice, last) = each(("&buses=on", "16:44"), ("&runs=blue", "15:44"), ("", "15:44"))
    address = "/?from=seeboden&home=arvenried{choice}"
    tab = open_tab(address)
    tab.click("Lifts")
    tab.click("Way home")
    expect tab.address() == address and tab.texts(css(".figure")) == [last]
  })
}

test "every area's last departure is listed, earliest first" with test_tabs {
  play(() => {
    _ = open_resort()
    wait_until("15:18")
    tab = open_tab("/?home=arvenried")
    expect tab.texts(css(".departures li")) == [
      "Tschuggen 15:08 Cut off",
      "Gletschersee 15:18 Leave now",
      "Sunnegg 15:22 4 min left",
      "Murmelegg 15:28 10 min left",
      "Firnspitz 15:29 11 min left",
      "Sankt Luzi 15:29 11 min left",
      "Mittelgrat 15:37 19 min left",
      "Seeboden 15:44 26 min left",
      "Gamshorn 16:29 1 h 11 min left",
      "Arvenalp 16:59 1 h 41 min left",
    ]

    tab.click(css(".departures button", showing: "Gletschersee"))
    tab.click("Red")
    expect answer(tab)
      == "No way to Arvenried The last departure from Gletschersee by lifts and blue or red runs was at 15:14."
    expect tab.texts(css(".fallbacks li")) == [
      "Arvenried by a black run Leave by 15:18",
      "Sankt Luzi by a black run Leave by 15:59",
      "Tschuggen by a black run Leave by 15:59",
    ]
    tab.click(role(:link, "Sankt Luzi"))
    expect answer(tab).starts_with("Leave Gletschersee by 15:59")
  })
}

test "someone who is offered harder runs isn't told that nothing leads home" with test_tabs {
  play(() => {
    open_resort().send(Server.gates.report_stopped("arvenbahn", :fault))
    wait_until("15:00")
    tab = open_tab("/?from=arvenalp&home=arvenried&runs=blue")
    expect answer(tab)
      == "No way to Arvenried Nothing that's open leads there from Arvenalp by lifts and blue runs."
    expect tab.texts(css(".fallbacks li"))[0] == "Arvenried by a red run Leave by 16:59"
  })
}

test "whatever the page says of there being no way, it says which choice it means" with test_tabs {
  play(() => {
    open_resort().send(Server.gates.report_stopped("seelift", :fault))
    wait_until("17:00")
    (runs, by, last) = each(
      ("lifts_only", " by lifts only", "16:29"),
      ("blue", " by lifts and blue runs", "16:29"),
      ("red", " by lifts and blue or red runs", "16:29"),
      ("black", "", "16:44"),
    )
    tab = open_tab("/?from=seeboden&home=arvenried&runs={runs}")
    expect answer(tab) == "No way to Arvenried Nothing that's open leads there from Seeboden{by}."
    tab.visit("/?from=sunnegg&home=tschuggen&runs={runs}")
    expect answer(tab) == "No way to Tschuggen The last departure from Sunnegg{by} was at {last}."
  })
}

test "an open page hears of a stop, and takes the route away" with test_tabs {
  play(() => {
    controller = open_resort()
    tab = open_tab("/?from=seeboden&home=arvenried")
    expect answer(tab).starts_with("Leave Seeboden by 15:44")
    controller.send(Server.gates.report_stopped("seelift", :wind))
    stranded = "No way to Arvenried without a bus Nothing that's open leads there from Seeboden without a bus."
    expect becomes_true(5s, () => answer(tab) == stranded)
    expect tab.count(css(".route")) == 0
  })
}

test "with no signal the page still counts down, and it starts afresh the next day" with test_tabs {
  play(() => {
    _ = open_resort()
    wait_until("15:42")
    tab = open_tab("/?from=seeboden&home=arvenried")
    tab.set_network(:offline)
    wait(122s)
    expect answer(tab).starts_with("Leave Seeboden by 15:44 Leave now")
    wait(1m)
    expect answer(tab)
      == "No way to Arvenried without a bus The last departure from Seeboden without a bus was at 15:44."

    // Only the server's clock moves, so this also shows that the device's isn't trusted.
    tab.set_network(:ok)
    move_clock(8h + 30m)
    expect becomes_true(2m, () => answer(tab).starts_with("Leave Seeboden by 15:44 In Arvenried"))
    expect tab.texts(css(".clock time")) == ["00:15"]
  })
}

test "the first screen explains itself with no resort, no choices, or no way to go" with test_tabs {
  play(() => {
    tab = open_tab("/")
    expect tab.is_visible("The resort's controller hasn't listed its villages yet.")
    _ = open_resort()
    expect becomes_true(5s, () => answer(tab).starts_with("Choose where you are"))
    tab.visit("/?from=tschuggen&home=tschuggen")
    expect answer(tab) == "You're already in Tschuggen."
  })
}

test "the map shows each departure, the route and what's shut, and picks a place" with test_tabs {
  play(() => {
    open_resort().send(Server.gates.report_stopped("seelift", :wind))
    tab = open_tab("/?home=arvenried")
    expect tab.texts(css(".map .area:not(.is-cut_off)"))
      == ["Gamshorn 16:29", "Arvenalp 16:59", "Arvenried Home"]
    expect tab.count(css(".map .area.is-cut_off"), showing: "Cut off") == 8
    expect tab.name_of(css(".map .shut")) == "Seelift: Stopped"

    tab.click("Gamshorn on the map, 16:29")
    expect answer(tab).starts_with("Leave Gamshorn by 16:29")
    expect tab.count(css(".map .on-route")) == 2
    expect tab.name_of(css(".map .on-route.kind-blue_run")) == "Panorama: Running"
    expect tab.name_of(css(".map .on-route.kind-gondola")) == "Arvenbahn: Running"
  })
}

test "on a phone, the map's names are as large as on a laptop, and none hides another"
    with test_tabs {
  play(() => {
    _ = open_resort()
    tab = open_tab("/?from=seeboden&home=arvenried")
    on_laptop = tab.bounding_box(css(".map .home rect")).height
    tab.resize(each(360, 390, 932), 800)
    wait(1s)
    signs = tab.bounding_boxes(css(".map .area rect"))
    expect signs.size == 11 and signs.all(it => it.height >= 0.9 * on_laptop)
    expect signs.all(sign => signs.count(it => it.overlaps(sign)) == 1)
    expect not tab.overflows_horizontally(css("html"))
  })
}

test "before the opening, the map crosses out only what won't open" with test_tabs {
  play(() => {
    controller = open_resort()
    wait_until("07:00")
    tab = open_tab("/?from=seeboden&home=arvenried")
    expect tab.count(css(".map .on-route")) == 3 and tab.count(css(".map .shut")) == 0

    controller.send(Server.gates.report_stopped("eislift", :wind))
    controller.send(Server.orders.close("seeweg", :unstated))
    controller.send(order_early_closing("gratlift", "08:30"))
    controller.send(order_early_closing("gamslift", "08:31"))
    tab.reload()
    expect tab.count(css(".map .shut")) == 3
    expect tab.name_of(css(".map .shut.kind-blue_run")) == "Seeweg: Closed"
    expect tab.count(css(".map .shut.kind-drag_lift")) == 2
  })
}

test "with no signal, a black run's time is never shown as if it were for blue" with test_tabs {
  play(() => {
    _ = open_resort()
    tab = open_tab("/?from=sunnegg&home=tschuggen")
    tab.set_network(:offline)
    tab.click("Blue")
    wait(3s)
    expect tab.texts(css(".ability [aria-pressed=true], .figure")) == ["Black", "16:44"]
    expect tab.has_text(css("body"), "This page couldn't be brought up to date.")

    tab.set_network(:ok)
    wait(1m)
    expect tab.texts(css(".ability [aria-pressed=true], .figure")) == ["Blue", "16:29"]
  })
}

test "with no signal, a timetable for leaving now is taken away once it's old" with test_tabs {
  play(() => {
    _ = open_resort()
    tab = open_tab("/?from=sunnegg&home=tschuggen")
    tab.click(role(:tab, "Leave now"))
    expect tab.texts(css(".route time")) == ["10:00", "10:13"]
    tab.set_network(:offline)
    wait(125s)
    expect tab.count(css(".route")) == 0
    expect tab.has_text(role(:tabpanel), "This needs a connection.")
  })
}

test "a timetable shows an early closing, and stays until its last minute is over" with test_tabs {
  play(() => {
    _ = open_resort()
    attendant_of("ann", ["seelift"]).send(report_early_closing("seelift", "15:00"))
    wait_until("14:59")
    tab = open_tab("/?from=seeboden&home=arvenried")
    expect tab.texts(css(".route li"))[0]
      == "14:59 Seelift to Gamshorn Chairlift, 7 min Closes 15:00"
    expect tab.count(css(".map .on-route")) == 3

    wait(62s)
    expect tab.count(css(".route, .map .on-route")) == 0
  })
}

test "with no signal, another village stops being offered once it's too late" with test_tabs {
  play(() => {
    _ = open_resort()
    wait_until("15:18")
    tab = open_tab("/?from=gletschersee&home=arvenried&runs=red")
    expect tab.texts(css(".fallbacks a")) == ["Arvenried", "Sankt Luzi", "Tschuggen"]
    tab.set_network(:offline)
    wait(62s)
    expect tab.texts(css(".fallbacks a")) == ["Sankt Luzi", "Tschuggen"]
  })
}

test "with no signal, yesterday's departure doesn't come back at midnight" with test_tabs {
  play(() => {
    _ = open_resort()
    wait_until("23:59")
    tab = open_tab("/?from=seeboden&home=arvenried")
    tab.set_network(:offline)
    wait(2m)
    expect tab.texts(css(".clock time")) == ["00:01"]
    expect tab.has_text(css(".opening-notice"), "The resort opens at 08:30.")
    expect answer(tab) == "No way to Arvenried The last departure from Seeboden was at 15:44."
  })
}

test "with no signal, Back doesn't bring back a departure that has gone" with test_tabs {
  play(() => {
    _ = open_resort()
    wait_until("15:42")
    tab = open_tab("/?from=seeboden&home=arvenried")
    tab.click("Lifts")
    tab.set_network(:offline)
    wait(245s)
    tab.back()
    expect answer(tab)
      == "No way to Arvenried without a bus The last departure from Seeboden without a bus was at 15:44."
  })
}

test "at night a visitor is told when the resort opens, and isn't sent to a lift" with test_tabs {
  play(() => {
    _ = open_resort()
    wait_until(each("00:30", "08:29"))
    tab = open_tab("/?from=seeboden&home=arvenried&runs=red")
    expect not tab.screen().contains("Leave now") and not tab.screen().contains("min left")
    expect tab.has_text(css("main"), "The resort opens at 08:30")
    expect tab.count(css("a[href='tel:112']")) == 1
    expect answer(tab).starts_with("Leave Seeboden by 15:44 In Arvenried at 16:11")
    expect tab.texts(css(".route time")) == ["15:44", "15:51", "16:02", "16:11"]
    expect open_tab("/lifts").texts(css(".board header p")) == ["0 of 10 open", "0 of 11 open"]
  })
}

test "an open page gives up leaving now overnight, and offers it again at the opening"
    with test_tabs {
  play(() => {
    _ = open_resort()
    tab = open_tab("/?from=seeboden&home=arvenried&runs=red")
    tab.click(role(:tab, "Leave now"))
    move_clock(22h + 29m)
    expect becomes_true(5s, () => tab.texts(css(".clock time")) == ["08:29"])
    expect tab.texts(css(".opening-notice")) == [
      "The resort opens at 08:30. Until then, every lift and run is shut. If you're stuck on the mountain, call 112.",
    ]
    expect tab.texts(css(".route time")) == ["15:44", "15:51", "16:02", "16:11"]
    expect tab.texts(css(".departures li")).last() == "Arvenalp 16:59"

    wait_until("08:30")
    wait(3s)
    expect tab.count(css(".opening-notice")) == 0
    expect answer(tab).starts_with("Leave Seeboden by 15:44 7 h 14 min left")
    expect tab.texts(css(".route time")) == ["08:30", "08:37", "08:48", "08:57"]
  })
}

test "with buses on, the departure, the timetable and the map all count them" with test_tabs {
  play(() => {
    _ = open_resort()
    wait_until("15:00")
    tab = open_tab("/?from=seeboden&home=arvenried&runs=red")
    expect not tab.is_checked("Use buses") and tab.count(css(".map .kind-bus")) == 0
    tab.click("Use buses")
    expect tab.address() == "/?from=seeboden&home=arvenried&runs=red&buses=on"
    expect answer(tab)
      == "Leave Seeboden by 16:44 1 h 44 min left In Arvenried at 18:03, with a bus."
    expect tab.texts(css(".route li")) == [
      "16:44 Waldweg to Sankt Luzi Blue run, 15 min Closes 16:45",
      "16:59 Bus 2 to Arvenried Wait 46 min in Sankt Luzi. Arrives 18:03 Leaves 17:45",
      "18:03 Arvenried",
    ]
    expect tab.count(css(".map .on-route")) == 2
    expect tab.name_of(css(".map .kind-bus")) == "Bus 2: Sankt Luzi → Arvenried"
    expect tab.is_visible("Tschuggen on the map, 17:27")
    expect tab.texts(css(".departures li")).last() == "Sankt Luzi 17:42 2 h 42 min left"

    tab.click(role(:tab, "Leave now"))
    expect tab.texts(css(".route time")) == ["15:00", "15:07", "15:18", "15:27"]
    expect tab.count(css(".kind-bus")) == 0

    tab.click("Lifts")
    tab.click("Way home")
    expect tab.is_checked("Use buses")
  })
}

test "an open page hears of a cancellation, and keeps buses on for another village" with test_tabs {
  play(() => {
    controller = open_resort()
    wait_until("17:27")
    tab = open_tab("/?from=tschuggen&home=arvenried&runs=lifts_only&buses=on")
    expect answer(tab).starts_with("Leave Tschuggen by 17:27 Leave now")
    expect tab.texts(css(".route .warning")) == ["Leaves 17:30", "Leaves 17:45"]
    expect tab.count(css(".map .kind-bus")) == 2

    controller.send(cancelling("bus_2", "17:45"))
    expect becomes_true(5s, () => answer(tab).starts_with("No way to Arvenried"))
    expect answer(tab).ends_with("from Tschuggen by lifts only (counting buses) was at 16:02.")
    expect tab.texts(css(".fallbacks li")) == ["Sankt Luzi Leave by 17:27"]
    tab.click(role(:link, "Sankt Luzi"))
    expect answer(tab).ends_with("In Sankt Luzi at 17:42, with a bus.")
  })
}

test "with no signal, a bus's time is never shown as if buses were off" with test_tabs {
  play(() => {
    _ = open_resort()
    tab = open_tab("/?from=seeboden&home=arvenried&buses=on")
    tab.set_network(:offline)
    tab.click("Use buses")
    wait(3s)
    expect tab.is_checked("Use buses") and tab.texts(css(".figure")) == ["16:44"]

    tab.set_network(:ok)
    wait(1m)
    expect not tab.is_checked("Use buses") and tab.texts(css(".figure")) == ["15:44"]
  })
}

fn other_way(tab: BrowserTab) -> List<Text> { tab.texts(css(".other-way span")) }

test "each setting of the switch gives the other's last departure, until that has gone"
    with test_tabs {
  play(() => {
    _ = open_resort()
    wait_until("15:00")
    tab = open_tab("/?from=seeboden&home=arvenried&runs=red")
    expect answer(tab).starts_with("Leave Seeboden by 15:44")
    expect other_way(tab) == ["With a bus, you can leave by 16:44."]
    tab.click("Take a bus")
    expect tab.is_checked("Use buses") and answer(tab).starts_with("Leave Seeboden by 16:44")
    expect other_way(tab) == ["Without a bus, leave by 15:44."]

    address = tab.address()
    tab.close()
    wait_until("15:44")
    later = open_tab(address)
    later.set_network(:offline)
    expect other_way(later) == ["Without a bus, leave by 15:44."]
    wait(62s)
    expect other_way(later).is_empty()
  })
}

test "nothing is said of a bus that gives no later departure, or isn't taken" with test_tabs {
  play(() => {
    _ = open_resort()
    tab = open_tab("/?from=gamshorn&home=arvenried&buses={each("off", "on")}")
    expect answer(tab).starts_with("Leave Gamshorn by 16:29") and other_way(tab).is_empty()
  })
}

test "a stranded visitor is first offered their own village with a bus" with test_tabs {
  play(() => {
    _ = open_resort()
    wait_until("16:00")
    tab = open_tab("/?from=seeboden&home=arvenried&runs=red")
    expect answer(tab)
      == "No way to Arvenried without a bus The last departure from Seeboden by lifts and blue or red runs without a bus was at 15:44."
    expect tab.texts(css(".fallbacks li")) == [
      "Arvenried with a bus Leave by 16:44",
      "Sankt Luzi Leave by 16:44",
      "Tschuggen Leave by 16:00",
    ]

    tab.click(role(:link, "Arvenried"))
    tab.click(role(:tab, "Leave now"))
    expect tab.texts(css(".route li"))[1..] == [
      "16:15 Bus 2 to Arvenried Wait 10 min in Sankt Luzi. Arrives 16:43 Leaves 16:25",
      "16:43 Arvenried",
    ]
  })
}

test "a bus is offered when there's nothing else, until its last minute is over" with test_tabs {
  play(() => {
    _ = open_resort()
    wait_until("17:27")
    tab = open_tab("/?from=tschuggen&home=arvenried&runs=lifts_only")
    expect answer(tab)
      == "No way to Arvenried without a bus Nothing that's open leads there from Tschuggen by lifts only without a bus."
    expect tab.texts(css(".fallbacks li")) == ["Arvenried with a bus Leave by 17:27"]
    tab.set_network(:offline)
    wait(62s)
    expect tab.count(css(".fallbacks")) == 0 and not answer(tab).contains("bus")
  })
}
