// The answers here were worked out by hand, from the tables in sample.stet.
import test_tabs { BrowserTab, css, in_row }
import server/scenarios { TestClient, becomes_true, wait }
import ./buses { remove_buses }
import ./cancellations { cancelling }
import ./gates
import ./log
import ./main { play }
import ./orders { order_early_closing }
import ./postings { attendant_of }
import ./sample { open_resort }
import ./today { status_now, wait_until }
import ./way_home { Line, Opens, Past, Way, moment_at, resort_of }

with scenarios

fn listed(tab: BrowserTab, village: Str, group: Str) -> List<Text> {
  tab.texts(css("[aria-label='{village}'] .{group} li"))
}

test "a controller sees what's cut off, what's about to be and why, and what's later"
    with test_tabs {
  play(() => {
    controller = open_resort()
    wait_until("15:22")
    tab = controller.open_tab("/cut-offs")
    expect tab.texts(css(".village h2")) == ["To Arvenried", "To Sankt Luzi", "To Tschuggen"]
    expect listed(tab, "Arvenried", "ended")
      == ["Tschuggen after 15:08", "Gletschersee after 15:18"]
    expect listed(tab, "Arvenried", "ending") == [
      "15:22 Sunnegg Seelift closes 15:45 Leave now",
      "15:28 Murmelegg Seelift closes 15:45 6 min left",
      "15:29 Firnspitz Firnbahn closes 15:30 7 min left",
      "15:29 Sankt Luzi Seelift closes 15:45 7 min left",
      "15:37 Mittelgrat Seelift closes 15:45 15 min left",
      "15:44 Seeboden Seelift closes 15:45 22 min left",
    ]
    expect listed(tab, "Arvenried", "later")
      == ["16:29 Gamshorn Panorama closes 16:30", "16:59 Arvenalp Arvenpiste closes 17:00"]

    wait(62s)
    expect listed(tab, "Arvenried", "ended").last() == "Sunnegg after 15:22"

    tab.click("Blue")
    expect listed(tab, "Arvenried", "later").last() == "16:44 Arvenalp Arvenbahn closes 16:45"
    tab.click(css("[aria-label='Arvenried'] a", showing: "Arvenalp"))
    expect tab.texts(css(".answer"))[0].starts_with("Leave Arvenalp by 16:44")
  })
}

test "with buses on, the board counts them, and names one that decides a departure" with test_tabs {
  play(() => {
    controller = open_resort()
    wait_until("15:00")
    tab = controller.open_tab("/cut-offs?runs=red")
    expect listed(tab, "Arvenried", "ending").has("15:44 Seeboden Seelift closes 15:45 44 min left")
    tab.click("Use buses")
    expect listed(tab, "Arvenried", "later").has("16:44 Seeboden Waldweg closes 16:45")
    expect listed(tab, "Arvenried", "later").has("17:27 Tschuggen Bus 4 at 17:30")

    controller.send(cancelling("bus_2", "17:45"))
    expect becomes_true(
      5s,
      () => listed(tab, "Arvenried", "later").has("16:42 Seeboden Bus 2 at 17:00"),
    )
    expect tab.texts(css(".log tbody tr"))
      == ["2027-03-01 15:00 Bus 2 Departure at 17:45 cancelled Controller"]
    tab.click(css("[aria-label='Arvenried'] a", showing: "Seeboden"))
    expect tab.texts(css(".answer"))[0].starts_with("Leave Seeboden by 16:42")
  })
}

test "the board follows an attendant's reports, but an attendant can't open it" with test_tabs {
  play(() => {
    (tab, ann) = (open_resort().open_tab("/cut-offs"), attendant_of("ann", ["sunnelift"]))
    expect tab.count(css(".ending li, .ended li")) == 0
    ann.send(Server.gates.report_stopped("sunnelift", :wind))
    expect becomes_true(5s, () => listed(tab, "Tschuggen", "ended").size == 9)
    expect listed(tab, "Tschuggen", "later") == ["16:44 Sunnegg Kanonenrohr closes 16:45"]
    expect ann.send(Server.cut_offs.board(:black)) fails e and e.kind is :forbidden
    expect not ann.open_tab("/").is_visible("Cut-offs")
  })
}

test "before closing something, a controller is told whom that would strand" with test_tabs {
  play(() => {
    controller = open_resort()
    wait_until("15:30")
    tab = controller.open_tab("/lifts")
    tab.click("Close or reopen Seelift")
    expect warning(tab) == ["From Arvenried", "For Blue, Red and Black: Mittelgrat, Seeboden"]
    tab.click("Done")
    tab.click("Close or reopen Arvenpiste")
    expect tab.is_visible("Closing it now would cut nobody off.")
  })
}

pub fn warning(tab: BrowserTab, within: Str = "dialog") -> List<Text> {
  tab.texts(css("{within} .losses h3, {within} .losses li"))
}

test "the warning names who would be cut off for each choice of runs" with test_tabs {
  play(() => {
    controller = open_resort()
    wait_until("15:00")
    tab = controller.open_tab("/lifts")
    tab.click("Close or reopen Tschuggenbahn")
    expect warning(tab) == [
      "From Arvenried",
      "For Blue, Red and Black: Tschuggen",
      "From Sankt Luzi",
      "For Blue, Red and Black: Tschuggen",
      "From Tschuggen",
      "For Lifts only, Blue and Red: Murmelegg, Sunnegg",
      "For Blue and Red: Firnspitz, Gletschersee, Mittelgrat, Sankt Luzi, Seeboden",
      "For Red: Arvenalp, Arvenried, Gamshorn",
    ]
    expect tab.texts(css(".bus-losses strong")) == ["Even with buses"]
    expect even_with_buses(tab) == [
      "From Arvenried",
      "For Lifts only: Sunnegg",
      "From Sankt Luzi",
      "For Lifts only: Sunnegg",
      "From Tschuggen",
      "For Lifts only: Sunnegg",
    ]

    remove_buses(controller)
    expect becomes_true(5s, () => tab.count(css(".bus-losses")) == 0) and warning(tab).size == 8
  })
}

pub fn even_with_buses(tab: BrowserTab, within: Str = "dialog") -> List<Text> {
  tab.texts(css("{within} .bus-losses h3, {within} .bus-losses li"))
}

pub const question = "[role=alertdialog]"

// The tab shows the gates, or that lift's dialog.
pub fn enter_early_closing(tab: BrowserTab, name: Str, written: Str) {
  if tab.address() == "/gates" {
    tab.type(in_row(name, "Closing early today at"), written)
    tab.click(in_row(name, "Close early"))
  } else {
    tab.type("Close early today at", written)
    tab.click("Close early")
  }
}

pub fn early_closing_tab(controller: TestClient, address: Str, name: Str) -> BrowserTab {
  tab = controller.open_tab(address)
  if address == "/lifts" { tab.click("Close or reopen {name}") }
  tab
}

test "an early closing that would cut someone off asks first, from either screen" with test_tabs {
  play(() => {
    controller = open_resort()
    wait_until("16:10")
    tab = early_closing_tab(controller, each("/lifts", "/gates"), "Tschuggenbahn")
    enter_early_closing(tab, "Tschuggenbahn", "16:16")
    expect status_now("tschuggenbahn").ordered_close is none
    expect warning(tab, question) == ["From Tschuggen", "For Lifts only, Blue and Red: Murmelegg"]
    if each(true, false) { tab.click("Go back") } else { tab.press("escape") }
    expect status_now("tschuggenbahn").ordered_close is none
    expect controller.send(Server.log.latest()).is_empty()

    enter_early_closing(tab, "Tschuggenbahn", "16:17")
    expect tab.count(css(question)) == 0
    expect status_now("tschuggenbahn").ordered_close == 16 * 60 + 17
  })
}

// With no Bus 3, a blue skier gets from Arvenried to Tschuggen by Bus 1 and then the Luzibahn.
test "an early closing asks first if only the list with buses names anything" with test_tabs {
  play(() => {
    controller = open_resort()
    for departs in ["12:25", "16:25", "17:36"] { controller.send(cancelling("bus_3", departs)) }
    wait_until("11:30")
    tab = early_closing_tab(controller, each("/lifts", "/gates"), "Luzibahn")
    enter_early_closing(tab, "Luzibahn", "12:18")
    expect warning(tab, question).is_empty()
    expect tab.has_text(css(question), "would only cut off people who also need a bus.")
    expect even_with_buses(tab, question)
      == ["From Tschuggen", "For Blue: Arvenalp, Arvenried, Gamshorn"]
    tab.click("Go back")
    expect status_now("luzibahn").ordered_close is none

    enter_early_closing(tab, "Luzibahn", "12:19")
    expect status_now("luzibahn").ordered_close == 12 * 60 + 19
  })
}

test "a time that won't do is refused at its field, with no warning first" with test_tabs {
  play(() => {
    tab = early_closing_tab(open_resort(), each("/lifts", "/gates"), "Seelift")
    enter_early_closing(tab, "Seelift", "09:59")
    expect tab.texts(css(".field-error")) == ["09:59 has already passed."]
    expect tab.count(css(question)) == 0
  })
}

test "an open warning keeps up with the time and with reports" with test_tabs {
  play(() => {
    controller = open_resort()
    wait_until("16:10")
    tab = early_closing_tab(controller, "/gates", "Tschuggenbahn")
    enter_early_closing(tab, "Tschuggenbahn", "16:16")
    controller.send(Server.gates.report_wait("tschuggenbahn", 6))
    both: List<Text> = ["From Tschuggen", "For Lifts only, Blue and Red: Murmelegg, Sunnegg"]
    expect becomes_true(5s, () => warning(tab, question).ends_with(both))

    wait_until("16:15")
    wait(3s)
    expect warning(tab, question).last() == "For Lifts only, Blue and Red: Sunnegg"
    wait(2m)
    expect tab.has_text(css(question), "16:16 has already passed.")
  })
}

test "going ahead doesn't put off a closing that was ordered while the warning was open"
    with test_tabs {
  play(() => {
    controller = open_resort()
    wait_until("16:10")
    tab = early_closing_tab(controller, each("/lifts", "/gates"), "Tschuggenbahn")
    enter_early_closing(tab, "Tschuggenbahn", "16:16")
    controller.send(order_early_closing("tschuggenbahn", "16:12"))
    wait(each(0s, 3s))
    tab.click("Close it at 16:16")
    expect status_now("tschuggenbahn").ordered_close == 16 * 60 + 12
  })
}

test "a controller who can't get the warning is told so, and can still close early" with test_tabs {
  play(() => {
    tab = early_closing_tab(open_resort(), "/gates", "Seelift")
    tab.set_network(:offline)
    enter_early_closing(tab, "Seelift", "10:30")
    expect becomes_true(40s, () => tab.count(css(question), showing: "couldn't find out") == 1)
    tab.set_network(:ok)
    tab.click("Close it at 10:30")
    expect becomes_true(10s, () => status_now("seelift").ordered_close == 10 * 60 + 30)
  })
}

test "an attendant who closes early gets no warning, and can't ask for one" with test_tabs {
  play(() => {
    (_, ann) = (open_resort(), attendant_of("ann", ["seelift"]))
    asking = Server.cut_offs.if_closed_early("seelift", clock.at("10:01"))
    expect ann.send(asking) fails e and e.kind is :forbidden
    enter_early_closing(ann.open_tab("/gates"), "Seelift", "10:01")
    expect status_now("seelift").reported_close == 10 * 60 + 1
  })
}

// Each area, village and choice for which a visitor who leaves then is given a way.
fn ways_home(
  visitor: TestClient,
  leave: Int,
  uses_buses: Bool = false,
) -> List<(Text, Text, Ability)> {
  var found = List<(Text, Text, Ability)>()
  for village_id in ["arvenried", "sankt_luzi", "tschuggen"] {
    for ability in Ability.all {
      plan = visitor.send(Server.trips.plan("", village_id, ability, uses_buses))
      for from in plan.all_areas {
        if plan.leave_by.get(from.id) is some(last) and leave <= last {
          found.push((from.area.name, (plan.home else never).area.name, ability))
        }
      }
    }
  }

  found
}

// The same for what a warning's lines name.
fn named_in(lines: [Text]) -> List<(Text, Text, Ability)> {
  var found = List<(Text, Text, Ability)>(), village = ""
  for line in lines {
    if line.strip_prefix("From ") is some(name) {
      village = name
      continue
    }

    (choices, some(names)) = line.cut_text(": ") else panic("not a warning's line")
    for ability in Ability.all.filter(it => choices.contains(it.title)) {
      for name in names.split_text(", ") { found.push((name, village, ability)) }
    }
  }

  found
}

test "however a controller closes a lift, they're first told just what visitors then lose"
    with test_tabs {
  set_time_limit(5m)
  play(() => {
    controller = open_resort()
    (written, leave, name, closes) =
      each(("07:00", 8 * 60 + 30, "Seelift", "08:40"), ("15:20", 15 * 60 + 20, "Luzibahn", "15:25"))
    wait_until(written)
    (address, is_early) = each(("/lifts", false), ("/lifts", true), ("/gates", true))
    before = ways_home(controller, leave)
    tab = early_closing_tab(controller, address, name)
    if is_early { enter_early_closing(tab, name, closes) }

    named = named_in(warning(tab, if is_early { question } else { "dialog" }))
    expect not named.is_empty() and ways_home(controller, leave) == before
    tab.click(if is_early { "Close it at {closes}" } else { "Close now" })
    after = ways_home(controller, leave)
    lost = before.filter(it => not after.has(it))
    expect named.size == lost.size and lost.all(it => named.has(it))
  })
}

test "the list with buses is just what visitors then lose, by a closing or a cancellation"
    with test_tabs {
  play(() => {
    controller = open_resort()
    wait_until("16:10")
    (asking, confirming) = each(
      ("Close or reopen Tschuggenbahn", "Close now"),
      ("Cancel Bus 2 at 17:45", "Cancel this departure"),
    )
    before = ways_home(controller, 16 * 60 + 10, uses_buses: true)
    tab = controller.open_tab("/lifts")
    tab.click(asking)
    named = named_in(even_with_buses(tab))
    tab.click(confirming)
    after = ways_home(controller, 16 * 60 + 10, uses_buses: true)
    lost = before.filter(it => not after.has(it))
    expect not named.is_empty() and named.size == lost.size and lost.all(it => named.has(it))
  })
}

test "the lift that decides a departure is found even if there's a queue for it" with test_tabs {
  play(() => {
    controller = open_resort()
    controller.send(Server.gates.report_wait("seelift", 10))
    later = listed(controller.open_tab("/cut-offs"), "Arvenried", "later")
    expect later.has("15:20 Firnspitz Seelift closes 15:45")
  })
}

test "the earliest are listed first, and each time names a lift, run or bus that's after it" (
  ways: List<Way>,
  lines: List<Line>,
  opens: Opens,
  ability: Ability,
) {
  db = resort_of(ways, lines, opens)
  buses = today.all_buses(db, moment_at(0))
  (all_areas, statuses) = (areas.from_the_top(db), today.all_statuses(db, moment_at(0)))
  for village in villages(all_areas) {
    rows = cut_offs_from(village, all_areas, statuses, buses, db.opens(), ability).cut_offs
    times = rows.map(row => row.leave_by else -1)
    expect times.size == 3 and times == times.sorted()
    for row in rows {
      expect (row.bottleneck is none) == (row.leave_by is none)
      if row.bottleneck is some(named) and row.leave_by is some(leave_by) {
        expect db.opens() <= leave_by < named.time
        if named.is_bus {
          status = buses.first_where(it => it.bus.name == named.name) else never
          expect status.running().has(named.time)
        } else {
          status = statuses.first_where(it => it.link.name == named.name) else never
          expect named.time == status.closes() and status.stop is none and status.closure is none
        }
      }
    }
  }
}

fn check_losses(losses: [Loss], lost: [(Text, Text, Ability)]) {
  var named = List<(Text, Text, Ability)>()
  for loss in losses {
    expect Set.of(loss.groups.map(it => copy it.abilities)).size == loss.groups.size
    for group in loss.groups {
      for name in group.area_names {
        for ability in group.abilities { named.push((loss.village, name, ability)) }
      }
    }
  }

  expect named.size == lost.size and lost.all(it => named.has(it))
}

test "a warning names the model's areas and choices, with each set of choices once" (
  ways: List<Way>,
  lines: List<Line>,
  opens: Opens,
  past: Past,
  closes: Past?,
) {
  (db, now, leave) = (resort_of(ways, lines, opens), moment_at(past), max(past, opens))
  statuses = today.all_statuses(db, now)
  for i in 0..min(ways.size, 3) {
    after = match closes {
      some(early) => with_order(statuses, "{i}", 15 * 60 + early)
      none => statuses.filter(it => it.id != "{i}")
    }

    (found, ways_after) = (warning_if(db, now, after), way_home.after_closing(ways, i, closes))
    check_losses(found.without_buses, way_home.cut_off_by(ways, [], ways_after, [], leave))
    expect (found.with_buses is none) == lines.is_empty()
    if found.with_buses is some(losses) {
      check_losses(losses, way_home.cut_off_by(ways, lines, ways_after, lines, leave))
    }
  }
}

test "a cancellation's warning names the model's areas and choices" (
  ways: List<Way>,
  lines: List<Line>,
  opens: Opens,
  past: Past,
) {
  (db, now) = (resort_of(ways, lines, opens), moment_at(past))
  (statuses, buses) = (today.all_statuses(db, now), today.all_buses(db, now))
  for i in 0..min(lines.size, 3) {
    departs = lines[i].departures.keys().max() else never
    after = Ways { statuses, buses: with_cancellation(buses, "bus {i}", 15 * 60 + departs) }
    lines_after = way_home.after_cancelling(lines, i, departs)
    check_losses(
      losses_if(db, now, Ways { statuses, buses }, after),
      way_home.cut_off_by(ways, lines, ways, lines_after, max(past, opens)),
    )
  }
}
