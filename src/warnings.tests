// The answers here were worked out by hand, from the tables in sample.stet.
import test_tabs { BrowserTab, css }
import server/scenarios { TestClient, becomes_true }
import ./buses { remove_buses }
import ./early_closing { early_closing_tab, enter_early_closing, question }
import ./main { play }
import ./sample { open_resort }
import ./today { wait_until }
import ./trips
import ./way_home { Line, Opens, Past, Way, moment_at, resort_of }

with scenarios

test "before closing something, a controller is told whom that would strand" with test_tabs {
  play(() => {
    controller = open_resort()
    wait_until("15:30")
    tab = controller.open_tab("/lifts")
    tab.click("Close or reopen Seelift")
    expect warning(tab) == ["From Arvenried", "For Blue, Red and Black: Mittelgrat, Seeboden"]
    tab.click("Done")
    tab.click("Close or reopen Arvenpiste")
    expect tab.is_visible("Closing it now would cut nobody off.")
  })
}

pub fn warning(tab: BrowserTab, within: Str = "dialog") -> List<Text> {
  tab.texts(css("{within} .losses h3, {within} .losses li"))
}

test "the warning names who would be cut off for each choice of runs" with test_tabs {
  play(() => {
    controller = open_resort()
    wait_until("15:00")
    tab = controller.open_tab("/lifts")
    tab.click("Close or reopen Tschuggenbahn")
    expect warning(tab) == [
      "From Arvenried",
      "For Blue, Red and Black: Tschuggen",
      "From Sankt Luzi",
      "For Blue, Red and Black: Tschuggen",
      "From Tschuggen",
      "For Lifts only, Blue and Red: Murmelegg, Sunnegg",
      "For Blue and Red: Firnspitz, Gletschersee, Mittelgrat, Sankt Luzi, Seeboden",
      "For Red: Arvenalp, Arvenried, Gamshorn",
    ]
    expect tab.texts(css(".bus-losses strong")) == ["Even with buses"]
    expect even_with_buses(tab) == [
      "From Arvenried",
      "For Lifts only: Sunnegg",
      "From Sankt Luzi",
      "For Lifts only: Sunnegg",
      "From Tschuggen",
      "For Lifts only: Sunnegg",
    ]

    remove_buses(controller)
    expect becomes_true(5s, () => tab.count(css(".bus-losses")) == 0) and warning(tab).size == 8
  })
}

pub fn even_with_buses(tab: BrowserTab, within: Str = "dialog") -> List<Text> {
  tab.texts(css("{within} .bus-losses h3, {within} .bus-losses li"))
}

test "Close now doesn't wait for its warning, and only says so if that can't be had"
    with test_tabs {
  play(() => {
    controller = open_resort()
    wait_until("15:00")
    tab = controller.open_tab("/lifts")
    tab.set_network(:late_reply(5s), only: "if_closed")
    tab.click("Close or reopen Seelift")
    expect tab.texts(css("dialog .alert, dialog .muted")) == ["It usually closes at 15:45."]
    expect tab.is_enabled("Close now")
    expect becomes_true(6s, () => warning(tab).has("From Arvenried"))

    tab.click("Done")
    tab.set_network(:offline)
    tab.click("Close or reopen Seelift")
    unknown = "The page couldn't find out whom closing it now would cut off."
    expect becomes_true(40s, () => tab.is_visible(unknown)) and tab.is_enabled("Close now")
  })
}

// Each area, village and choice for which a visitor who leaves then is given a way.
fn ways_home(
  visitor: TestClient,
  leave: Int,
  uses_buses: Bool = false,
) -> List<(Text, Text, Ability)> {
  var found = List<(Text, Text, Ability)>()
  for village_id in ["arvenried", "sankt_luzi", "tschuggen"] {
    for ability in Ability.all {
      plan = visitor.send(Server.trips.plan("", village_id, ability, uses_buses))
      for from in plan.all_areas {
        if plan.leave_by.get(from.id) is some(last) and leave <= last {
          found.push((from.area.name, (plan.home else never).area.name, ability))
        }
      }
    }
  }

  found
}

// The same for what a warning's lines name.
fn named_in(lines: [Text]) -> List<(Text, Text, Ability)> {
  var found = List<(Text, Text, Ability)>(), village = ""
  for line in lines {
    if line.strip_prefix("From ") is some(name) {
      village = name
      continue
    }

    (choices, some(names)) = line.cut_text(": ") else panic("not a warning's line")
    for ability in Ability.all.filter(it => choices.contains(it.title)) {
      for name in names.split_text(", ") { found.push((name, village, ability)) }
    }
  }

  found
}

test "however a controller closes a lift, they're first told just what visitors then lose"
    with test_tabs {
  set_time_limit(5m)
  play(() => {
    controller = open_resort()
    (written, leave, name, closes) =
      each(("07:00", 8 * 60 + 30, "Seelift", "08:40"), ("15:20", 15 * 60 + 20, "Luzibahn", "15:25"))
    wait_until(written)
    (address, is_early) = each(("/lifts", false), ("/lifts", true), ("/gates", true))
    before = ways_home(controller, leave)
    tab = early_closing_tab(controller, address, name)
    if is_early { enter_early_closing(tab, name, closes) }

    named = named_in(warning(tab, if is_early { question } else { "dialog" }))
    expect not named.is_empty() and ways_home(controller, leave) == before
    tab.click(if is_early { "Close it at {closes}" } else { "Close now" })
    after = ways_home(controller, leave)
    lost = before.filter(it => not after.has(it))
    expect named.size == lost.size and lost.all(it => named.has(it))
  })
}

test "the list with buses is just what visitors then lose, by a closing or a cancellation"
    with test_tabs {
  play(() => {
    controller = open_resort()
    wait_until("16:10")
    (asking, confirming) = each(
      ("Close or reopen Tschuggenbahn", "Close now"),
      ("Cancel Bus 2 at 17:45", "Cancel this departure"),
    )
    before = ways_home(controller, 16 * 60 + 10, uses_buses: true)
    tab = controller.open_tab("/lifts")
    tab.click(asking)
    named = named_in(even_with_buses(tab))
    tab.click(confirming)
    after = ways_home(controller, 16 * 60 + 10, uses_buses: true)
    lost = before.filter(it => not after.has(it))
    expect not named.is_empty() and named.size == lost.size and lost.all(it => named.has(it))
  })
}

fn check_losses(losses: [Loss], lost: [(Text, Text, Ability)]) {
  var named = List<(Text, Text, Ability)>()
  for loss in losses {
    expect Set.of(loss.groups.map(it => copy it.abilities)).size == loss.groups.size
    for group in loss.groups {
      for name in group.area_names {
        for ability in group.abilities { named.push((loss.village, name, ability)) }
      }
    }
  }

  expect named.size == lost.size and lost.all(it => named.has(it))
}

test "a warning names the model's areas and choices, with each set of choices once" (
  ways: List<Way>,
  lines: List<Line>,
  opens: Opens,
  past: Past,
  closes: Past?,
) {
  (db, now, leave) = (resort_of(ways, lines, opens), moment_at(past), max(past, opens))
  statuses = today.all_statuses(db, now)
  for i in 0..min(ways.size, 3) {
    after = match closes {
      some(early) => with_order(statuses, "{i}", 15 * 60 + early)
      none => statuses.filter(it => it.id != "{i}")
    }

    (found, ways_after) = (warning_if(db, now, after), way_home.after_closing(ways, i, closes))
    check_losses(found.without_buses, way_home.cut_off_by(ways, [], ways_after, [], leave))
    expect (found.with_buses is none) == lines.is_empty()
    if found.with_buses is some(losses) {
      check_losses(losses, way_home.cut_off_by(ways, lines, ways_after, lines, leave))
    }
  }
}

test "a cancellation's warning names the model's areas and choices" (
  ways: List<Way>,
  lines: List<Line>,
  opens: Opens,
  past: Past,
) {
  (db, now) = (resort_of(ways, lines, opens), moment_at(past))
  (statuses, buses) = (today.all_statuses(db, now), today.all_buses(db, now))
  for i in 0..min(lines.size, 3) {
    departs = lines[i].departures.keys().max() else never
    after = Ways { statuses, buses: with_cancellation(buses, "bus {i}", 15 * 60 + departs) }
    lines_after = way_home.after_cancelling(lines, i, departs)
    check_losses(
      losses_if(db, now, Ways { statuses, buses }, after),
      way_home.cut_off_by(ways, lines, ways, lines_after, max(past, opens)),
    )
  }
}
