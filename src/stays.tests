import sim { always }
import test_tabs { BrowserTab, css, open_tab, role }
import server/scenarios { anonymous, becomes_true, wait }
import ../share/resort { Area }
import ./account { joined }
import ./areas
import ./buses { remove_buses }
import ./main { play }
import ./sample { open_resort }
import ./today { wait_until }

with scenarios

test "a visitor's village and runs follow them to another device, until they're forgotten"
    with test_tabs {
  play(() => {
    (_, ann) = (open_resort(), joined("ann"))
    laptop = ann.open_tab("/")
    laptop.type("I'm staying in", "Tschuggen")
    laptop.click("Blue")
    laptop.click("Remember my village and runs")

    // This is the link on a sign at the top of a lift.
    phone = ann.open_tab("/?from=sunnegg", browser: "phone")
    expect phone.texts(css(".answer"))[0].starts_with("Leave Sunnegg by 16:29")
    phone.click("Forget them")
    expect ann.send(Server.stays.mine()) is none
  })
}

test "each visitor has their own stay, and it has to be in a village" {
  play(() => {
    (controller, ann) = (open_resort(), joined("ann"))
    expect ann.send(Server.stays.remember("gamshorn", :red)) fails e
      and e.message == "That isn't one of the resort's villages."
    ann.send(Server.stays.remember("arvenried", :red))
    controller.send(Server.stays.forget())
    expect ann.send(Server.stays.mine())
      == Stay { village_id: "arvenried", ability: :red, uses_buses: false }
    expect controller.send(Server.stays.mine()) is none
    expect anonymous().send(Server.stays.mine()) is none
  })
}

test "a stay in a place that's no longer a village isn't offered" {
  play(() => {
    (controller, ann) = (open_resort(), joined("ann"))
    ann.send(Server.stays.remember("arvenried", :red))
    remove_buses(controller)
    listed = controller.send(Server.areas.list())
    village = copy (listed.first_where(it => it.id == "arvenried") else never).area
    change = calls.Edit.of(village, Area { ..village, is_village: false })
    _ = controller.send(Server.areas.update("arvenried", change))
    expect ann.send(Server.stays.mine()) is none
  })
}

test "a remembered stay doesn't send a visitor down a black run when they asked for blue"
    with test_tabs {
  play(() => {
    (_, ann) = (open_resort(), joined("ann"))
    (remembered, link) = each((Ability.black, "runs=blue"), (Ability.blue, "home=tschuggen"))
    ann.send(Server.stays.remember("tschuggen", remembered))
    tab = ann.open_tab("/?from=sunnegg&{link}")
    expect tab.texts(css(".route strong")) == ["Tschuggenbahn", "Tschuggen"]
  })
}

test "the village and the runs each come from the address, or else from what's remembered"
    with test_tabs {
  set_time_limit(2m)
  play(() => {
    (_, ann) = (open_resort(), joined("ann"))
    remembered = each(none, some(Ability.blue), some(Ability.black))
    if remembered is some(ability) { ann.send(Server.stays.remember("tschuggen", ability)) }
    tab = ann.open_tab("/")
    for home in [none, some("arvenried")] {
      for runs in [none, some(Ability.lifts_only), some(Ability.black)] {
        choices = [home.map(it => "&home={it}"), runs.map(it => "&runs={it.name}")]
        tab.visit("/?from=sunnegg{choices.filter_map(it => copy it).join("")}")
        village = home else if remembered is none { "" } else { "tschuggen" }
        ability = runs else remembered else Ability.black
        check_choices(tab, village, ability)

        // The link back to the screen changes neither.
        tab.click("Lifts")
        tab.click("Way home")
        check_choices(tab, village, ability)
      }
    }
  })
}

test "buses are remembered with a stay, and the address overrules that" with test_tabs {
  play(() => {
    (_, ann) = (open_resort(), joined("ann"))
    ann.send(Server.stays.remember("arvenried", :red))
    laptop = ann.open_tab("/?from=seeboden")
    expect not laptop.is_checked("Use buses") and laptop.is_visible("Forget them")
    laptop.click("Use buses")
    laptop.click("Remember my village and runs")

    phone = ann.open_tab(
      each("/?from=seeboden", "/?from=seeboden&home=arvenried&runs=red"),
      browser: "phone",
    )
    expect phone.is_checked("Use buses") and phone.texts(css(".figure")) == ["16:44"]
    phone.visit("/?from=seeboden&buses=off")
    expect not phone.is_checked("Use buses") and phone.texts(css(".figure")) == ["15:44"]
    phone.click("Lifts")
    phone.click("Way home")
    expect not phone.is_checked("Use buses")
  })
}

// A stay that was saved before there were buses is read with this default.
expect not state.Stay { village_id: "arvenried", ability: :red }.uses_buses

test "an offer keeps buses off, even if they're remembered as on" with test_tabs {
  play(() => {
    (_, ann) = (open_resort(), joined("ann"))
    ann.send(Server.stays.remember("arvenried", :red, true))
    wait_until("16:00")
    tab = ann.open_tab("/?from=seeboden&buses=off")
    tab.click(role(:link, "Tschuggen"))
    expect not tab.is_checked("Use buses") and tab.texts(css(".figure")) == ["16:00"]
  })
}

fn check_choices(tab: BrowserTab, village_id: Str, ability: Ability) {
  expect tab.value("I'm staying in") == village_id
  expect tab.texts(css(".ability [aria-pressed=true]")) == [ability.title]
}

// ## On a slow connection

// Ann's tab, under Lifts.
fn tab_remembering(stay: Stay, written: Str) -> BrowserTab {
  (_, ann) = (open_resort(), joined("ann"))
  ann.send(Server.stays.remember(stay.village_id, stay.ability, stay.uses_buses))
  wait_until(written)
  ann.open_tab("/lifts")
}

const blue_to_tschuggen = Stay { village_id: "tschuggen", ability: :blue, uses_buses: false }
const friends_link = "/?from=gletschersee&home=tschuggen"

fn shows_black(tab: BrowserTab) -> Bool {
  tab.count(css(".figure"), showing: "15:59") > 0
    or tab.count(css(".route"), showing: "Moräne") > 0
    or tab.count(css(".ability [aria-pressed=true]"), showing: "Black") > 0
}

test "with Blue remembered, a black run is never shown first, whichever reply is late"
    with test_tabs {
  play(() => {
    tab = tab_remembering(blue_to_tschuggen, "15:00")
    late = each("resort_time", "profile_if_any", "stays/mine", `"black"`, `"blue"`)

    // Under --browser the server draws the first screen, so the page may only ask for Blue.
    tab.set_network(:late_reply(5s), only: late, optional: late != `"blue"`)
    always(
      () => not shows_black(tab),
      () => {
        tab.visit(friends_link)
        wait(6s)
      },
    )

    expect tab.texts(css(".ability [aria-pressed=true], .figure")) == ["Blue", "15:14"]
  })
}

test "if the signal drops first, the page shows no departure, and says that it's finding out"
    with test_tabs {
  play(() => {
    tab = tab_remembering(blue_to_tschuggen, "15:00")
    tab.set_network(:lost_request(1), only: `"blue"`)
    tab.visit(friends_link)
    tab.set_network(:offline)
    wait(1m)
    expect tab.texts(css(".answer")) == ["Finding out your last way home…"]
    expect not shows_black(tab) and tab.count(css(".route, .departures, .map")) == 0

    tab.set_network(:ok)
    expect becomes_true(30s, () => tab.texts(css(".figure")) == ["15:14"])
  })
}

test "Black is shown if the address asks for it, or if nothing is remembered" with test_tabs {
  play(() => {
    tab = tab_remembering(blue_to_tschuggen, "15:00")
    tab.visit("{friends_link}&runs=black")
    for shown in [tab, open_tab(friends_link, browser: "stranger")] {
      expect shows_black(shown) and shown.texts(css(".figure")) == ["15:59"]
    }
  })
}

test "with buses remembered, a visitor is never first told that there's no way" with test_tabs {
  play(() => {
    tab = tab_remembering(
      Stay { village_id: "arvenried", ability: :red, uses_buses: true },
      "16:20",
    )
    tab.set_network(:late_reply(5s), only: each("trips/plan", `"uses_buses":true`))
    always(
      () => tab.count(css(".answer"), showing: "No way to Arvenried") == 0,
      () => {
        tab.visit("/?from=seeboden&home=arvenried&runs=red")
        wait(6s)
      },
    )

    expect tab.texts(css(".figure")) == ["16:44"]
  })
}

// Anything that would read as an answer for other choices than these.
fn shows_other_than(
  tab: BrowserTab,
  right: List<Text>,
  ability: Ability,
  uses_buses: Bool,
) -> Bool {
  shown = tab.texts(css(answer_parts))
  (not shown.is_empty() and shown != right)
    or tab.texts(css(".ability [aria-pressed=true]")).any(it => it != ability.title)
    or tab.count(
      css(if uses_buses { "[role=switch]:not(:checked)" } else { ":checked[role=switch]" })
    ) > 0
}

const answer_parts = ".figure, .verdict, .route strong, .departures strong, .map .area, .fallbacks"

test "whichever choices an address leaves out, every answer that's shown has the remembered ones"
    with test_tabs {
  set_time_limit(5m)
  play(() => {
    tab = tab_remembering(
      Stay { village_id: "arvenried", ability: :red, uses_buses: true },
      "15:00",
    )
    (home, runs, buses) = (each(none, "tschuggen"), each(none, Ability.blue), each(none, "off"))
    (village, ability, uses_buses) = (home else "arvenried", runs else Ability.red, buses is none)

    // The right answer is what a stranger gets for the same choices, spelled out.
    whole = "&home={village}&runs={ability.name}&buses={buses else "on"}"
    stranger = open_tab("/?from=gletschersee{whole}", browser: "stranger")
    right = stranger.texts(css(answer_parts))
    stranger.close()

    given = [
      home.map(it => "&home={it}"),
      runs.map(it => "&runs={it.name}"),
      buses.map(it => "&buses={it}"),
    ]
    address = "/?from=gletschersee{given.filter_map(it => copy it).join("")}"
    right_request = "{village}\",\"ability\":\"{ability.name}\",\"uses_buses\":{uses_buses}"
    for goes_away_and_back in [false, true] {
      tab.set_network(
        :late_reply(5s),
        only: right_request,
        optional: given.all(it => it is not none),
      )
      always(
        () => not shows_other_than(tab, right, ability, uses_buses),
        () => {
          tab.visit(address)
          if goes_away_and_back {
            tab.click("Lifts")
            tab.back()
          }

          wait(3s)
        },
      )

      expect tab.texts(css(answer_parts)) == right
    }
  })
}

test "a link within the screen, and choices made before its answer, don't show Black either"
    with test_tabs {
  play(() => {
    tab = tab_remembering(blue_to_tschuggen, "15:00")
    tab.visit("{friends_link}&runs=lifts_only")
    tab.set_network(:lost_request(1), only: `"blue"`)
    always(
      () => not shows_black(tab),
      () => {
        tab.click(role(:link, "Last Lift Home"))
        tab.set_network(:offline)
        tab.type("I'm at", "Gletschersee")
        tab.click("Red")
        wait(5s)
        expect tab.count(css(answer_parts)) == 0
        tab.set_network(:ok)
        wait(10s)
      },
    )

    expect tab.texts(css(".ability [aria-pressed=true], .figure")) == ["Red", "15:14"]
  })
}
