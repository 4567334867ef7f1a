// What becomes of an early closing when whoever entered it doesn't wait for the reply.
import test_tabs { BrowserTab, css, role }
import server/scenarios { anonymous, becomes_true, wait }
import ./cut_offs { early_closing_tab, enter_early_closing, question, warning }
import ./main { play }
import ./sample { open_resort }
import ./today { status_now, wait_until }
import ./trips

with scenarios, test_tabs

type Exit = done | escape | other_screen

fn Exit.address(self) -> Str {
  if self is :other_screen { "/gates" } else { "/lifts" }
}

fn Exit.leave(self, tab: BrowserTab) {
  match self {
    :done => tab.click("Done")
    :escape => tab.press("escape")
    :other_screen => tab.click(role(:link, "Cut-offs"))
  }
}

// From Seeboden to Arvenried, on Red.
fn last_departure() -> Text {
  plan = anonymous().send(Server.trips.plan("seeboden", "arvenried", :red))
  clock.text((plan.last else never).leaves)
}

test "a controller who moves on before the warning comes is still asked" {
  play(() => {
    (controller, exit) = (open_resort(), each(Exit.all))
    wait_until("15:00")
    tab = early_closing_tab(controller, exit.address(), "Seelift")
    tab.set_network(:late_reply(1.5s), only: "if_closed_early")
    enter_early_closing(tab, "Seelift", "15:05")
    exit.leave(tab)
    expect becomes_true(5s, () => tab.is_visible("Close Seelift at 15:05?"))
    expect warning(tab, question).has("From Arvenried") and last_departure() == "15:44"

    (answer, last) = each(("Close it at 15:05", "15:04"), ("Go back", "15:44"))
    tab.click(answer)
    expect last_departure() == last and tab.count(css("dialog")) == 0
  })
}

test "a closing that needs no question is saved after they've moved on" {
  play(() => {
    (controller, exit) = (open_resort(), each(Exit.all))
    wait_until("15:00")
    tab = early_closing_tab(controller, exit.address(), "Seelift")
    tab.set_network(:late_reply(1.5s), only: "if_closed_early")
    enter_early_closing(tab, "Seelift", "15:40")
    exit.leave(tab)
    wait(5s)
    expect last_departure() == "15:39" and tab.count(css(question)) == 0
  })
}

test "with no signal at first, they're asked after they've moved on" {
  play(() => {
    (controller, exit) = (open_resort(), each(Exit.all))
    wait_until("15:00")
    tab = early_closing_tab(controller, exit.address(), "Seelift")
    tab.set_network(:offline)
    enter_early_closing(tab, "Seelift", "15:40")
    exit.leave(tab)
    wait(5s)
    tab.set_network(:ok)
    wait(10s)
    expect status_now("seelift").ordered_close is none
    tab.click("Close it at 15:40")
    expect last_departure() == "15:39"
  })
}
