import sim { always }
import test_server { every_time }
import test_tabs { BrowserTab, css, open_blank_tab, open_tab, role }
import server/scenarios { anonymous, becomes_true, move_clock, wait }
import ../share/clock { at }
import ./gates
import ./main { play }
import ./orders { order_early_closing }
import ./sample { open_resort, resort_at }
import ./trips { answer }

with scenarios

// Lets time pass until the resort's clock next shows this time.
pub fn wait_until(written: Str) {
  ms_to_go = at(written).ms_since_midnight() - at_resort(Clock.now()).time.ms_since_midnight()
  wait(Duration.from_ms(ms_to_go.floor_mod(24h.ms()) + 500))
}

pub fn status_now(id: Str) -> LinkStatus {
  copy (anonymous().send(Server.today.statuses()).first_where(it => it.id == id)
    else panic("not listed"))
}

pub fn board_row(tab: BrowserTab, name: Str) -> Text {
  tab.texts(css(".board tbody tr", showing: name)).join(" | ")
}

fn swiss_clock(utc: Str) -> Text {
  local = at_resort(time.parse(utc) else never)
  "{local.date} {clock.text(clock.minute_of(local.time))}"
}

// The claims take the resort's date and time from `at_resort` too, so only these check it.
test "the resort's clock follows Swiss summer time, and its day ends at Swiss midnight" {
  expect swiss_clock("2027-03-27T14:00:00Z") == "2027-03-27 15:00"
  expect swiss_clock("2027-03-28T14:00:00Z") == "2027-03-28 16:00"
  expect swiss_clock("2027-10-30T14:00:00Z") == "2027-10-30 16:00"
  expect swiss_clock("2027-10-31T14:00:00Z") == "2027-10-31 15:00"
  expect swiss_clock("2027-12-31T22:59:59Z") == "2027-12-31 23:59"
  expect swiss_clock("2027-12-31T23:00:00Z") == "2028-01-01 00:00"
  expect swiss_clock("2090-07-01T22:00:00Z") == "2090-07-02 00:00"
}

test "anyone sees the board, in Swiss time, and a lift closes as they watch" with test_tabs {
  play(() => {
    _ = open_resort()
    wait_until("15:29")
    tab = open_blank_tab()
    tab.set_time_zone("America/Denver")
    tab.visit("/lifts")
    expect tab.texts(css(".clock time")) == ["15:29"]
    expect board_row(tab, "Firnbahn") == "Firnbahn Running Mittelgrat ↔ Firnspitz – 7 min 15:30"
    expect board_row(tab, "Seeweg") == "Seeweg Open Mittelgrat → Seeboden 7 min 16:30"
    expect tab.texts(css(".board header p")) == ["9 of 10 open", "11 of 11 open"]

    tab.set_network(:offline)
    wait(62s)
    expect board_row(tab, "Firnbahn").starts_with("Firnbahn Closed for the day")
    expect tab.texts(css(".board header p")) == ["8 of 10 open", "11 of 11 open"]
  })
}

test "before the opening, only what's going to open says so, and reports are taken" with test_tabs {
  play(() => {
    (controller, ann) = resort_at("08:29", ["eislift"])
    ann.send(Server.gates.report_stopped("eislift", :wind))
    controller.send(Server.orders.close("seeweg", :unstated))
    controller.send(order_early_closing("seelift", "08:30"))
    controller.send(order_early_closing("gratlift", "08:31"))
    tab = open_tab("/lifts")
    expect board_row(tab, "Eislift").starts_with("Eislift Stopped Wind")
    expect board_row(tab, "Seeweg").starts_with("Seeweg Closed Mittelgrat")
    expect board_row(tab, "Seelift").starts_with("Seelift Closed for the day")
    expect board_row(tab, "Gratlift").starts_with("Gratlift Opens at 08:30")
    expect board_row(tab, "Waldweg").starts_with("Waldweg Opens at 08:30")

    tab.set_network(:offline)
    wait(62s)
    expect tab.texts(css(".board header p")) == ["8 of 10 open", "10 of 11 open"]
  })
}

test "the board of a new server says that it's empty" with test_tabs {
  play(() => {
    expect open_tab("/lifts").has_text(css("main"), "None have been listed yet.")
  })
}

// Checks it at once, and again half a minute later.
fn check_clock(tab: BrowserTab) {
  for pause in [0s, 30s] {
    wait(pause)
    expect tab.texts(css(".clock time"))
      == [clock.text(clock.minute_of(at_resort(Clock.now()).time))]
  }
}

test "however a screen is reached, and whatever the signal, its clock shows Swiss time"
    with test_tabs {
  set_time_limit(5m)
  play(() => {
    controller = open_resort()
    wait_until(each("15:42", "23:58"))
    wait(5s)  // so that no check falls just as the minute changes
    tab = controller.open_tab("/?from=seeboden&home=arvenried")
    links = ["Lifts", "Gates", "Cut-offs", "Way home"]
    for link in links {
      tab.click(role(:link, link))
      check_clock(tab)
    }

    // A screen that couldn't be brought up to date isn't kept, so only one way is without a signal.
    is_offline_going_back = each(true, false)
    for is_back in [true, false] {
      tab.set_network(if is_back == is_offline_going_back { :offline } else { :ok })
      for _ in links {
        if is_back { tab.back() } else { tab.forward() }
        check_clock(tab)
      }
    }
  })
}

// ## A screen that's out of date

fn old_line(tab: BrowserTab) -> List<Text> { tab.texts(css("main p", showing: "Not updated")) }

const since_three: List<Text> = ["Not updated since 15:00"]

test "a way home that's old says so, even once the notice is dismissed" with test_tabs {
  play(() => {
    (_, ann) = resort_at("15:00")
    tab = open_tab("/?from=seeboden&home=arvenried&runs=red", browser: "phone")
    tab.resize(360, 640)
    tab.set_network(:offline)
    wait_until("15:03")
    tab.click("Dismiss")
    ann.send(Server.gates.report_stopped("seelift", :wind))
    wait_until("15:23")
    wait(2s)
    expect answer(tab).starts_with("Leave Seeboden by 15:44 21 min left")
    expect old_line(tab) == since_three

    // It's in sight at the top of the screen, and down at the timetable.
    for distance in [0.0, 500.0] {
      tab.scroll_by(css("main"), 0.0, distance)
      line = tab.bounding_box(css("main p", text: since_three[0]))
      expect 0.0 <= line.y and line.y + line.height <= 320.0
      expect not line.overlaps(tab.bounding_box(css(".brand")))
    }

    tab.set_network(:ok)
    expect becomes_true(30s, () => old_line(tab).is_empty())
    expect answer(tab).starts_with("No way to Arvenried without a bus")
  })
}

// `query` is the one that brings its lifts' times.
table Screen | address: Str                     | query: Str {
  way_home   | "/?from=seeboden&home=arvenried" | "trips/plan"
  lifts      | "/lifts"                         | "today/overview"
  gates      | "/gates"                         | "gates/overview"
  cut_offs   | "/cut-offs"                      | "cut_offs/board"
}

test "each screen says when it was last updated, within two minutes of losing the signal"
    with test_tabs {
  play(() => {
    controller = open_resort()
    wait_until("14:58")
    tab = controller.open_tab(each(Screen.all).address)
    wait(each(2m + 3s, 2m + 55s))
    tab.set_network(:offline)
    expect old_line(tab).is_empty()
    wait(117s)
    expect old_line(tab) == since_three

    tab.set_network(:ok)
    expect becomes_true(30s, () => old_line(tab).is_empty())
  })
}

type Trouble = no_signal | only_short_replies | back_with_no_signal | hidden_with_no_signal

test "however a screen comes to miss a change, it says that it's old until it has the change"
    with test_tabs {
  set_time_limit(5m)
  play(() => {
    (controller, screen, trouble) = (open_resort(), each(Screen.all), each(Trouble.all))
    wait_until("15:00")
    tab = controller.open_tab(screen.address)
    if trouble is :back_with_no_signal { tab.click(role(:link, "Controller")) }
    if trouble is :hidden_with_no_signal { tab.hide() }
    tab.set_network(:offline)
    controller.send(order_early_closing("seelift", "15:41"))
    wait(2m)
    match trouble {
      :no_signal => {}
      :only_short_replies =>
        tab.set_network(:lost_request(every_time), only: screen.query, optional: true)
      :back_with_no_signal => tab.back()
      :hidden_with_no_signal => tab.show()
    }

    always(
      () => old_line(tab) == since_three or shows_order(tab),
      () => {
        wait(20s)
        expect not shows_order(tab)
        tab.set_network(:ok)
        wait(20s)
      },
    )

    expect shows_order(tab) and old_line(tab).is_empty()
  })
}

fn shows_order(tab: BrowserTab) -> Bool {
  tab.count(css(".route, .board, .gate, .village"), showing: "15:41") > 0
}

type Quiet = nothing_reported | no_live_changes | hidden | server_clock_put_back

test "a screen with a signal never says that it's old" with test_tabs {
  set_time_limit(5m)
  play(() => {
    (controller, screen, quiet) = (open_resort(), each(Screen.all), each(Quiet.all))
    tab = controller.open_tab(screen.address)
    match quiet {
      :nothing_reported => {}
      :no_live_changes =>
        tab.set_network(:lost_request(every_time), only: "/_calls/live", optional: true)
      :hidden => tab.hide()
      :server_clock_put_back => {
        move_clock(-1h)
        wait(3s)  // Until the page has the new time, an answer from an hour ago can only look old.
      }
    }

    always(
      () => old_line(tab).is_empty(),
      () => {
        wait(130s)
        tab.show()
        tab.click(role(:link, if screen is :gates { "Lifts" } else { "Gates" }))
        wait(3s)
      },
    )
  })
}

test "nor does it after an hour with nothing reported" with test_tabs {
  set_time_limit(5m)
  play(() => {
    _ = open_resort()
    tab = open_tab("/lifts")
    for _ in 0..80 {
      wait(45s)
      expect old_line(tab).is_empty()
    }
  })
}

test "Back within a screen doesn't make an old answer look new" with test_tabs {
  play(() => {
    _ = open_resort()
    wait_until("15:00")
    tab = open_tab("/?from=gletschersee&home=arvenried&runs=lifts_only&buses=off")
    wait(3s)
    tab.click(role(:link, "Sankt Luzi"))
    tab.set_network(each(:ok, :offline))
    wait(2m)
    tab.set_network(:offline)
    tab.back()
    wait(1s)
    expect answer(tab).starts_with("No way to Arvenried") and old_line(tab) == since_three
  })
}
