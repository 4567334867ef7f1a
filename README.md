# Last Lift Home

Last Lift Home is a ski resort's lift status page. It works out the latest time to leave each area and still get back to your own village. It's a web page and its server, written in Stet.

- **Visitors** say where they are, where they're staying, the hardest run that they'll ski and whether to use the valley buses. They see the last departure with a countdown, its timetable and its route on a piste map, or else what they can still reach. They need no account, but one remembers their village and those choices.
- **Attendants** report their own lifts as running, stopped or closing early, and enter the wait. They can hold a lift open for stragglers, 10 minutes at a time, and are first told if its last riders would have no way to a village, or only a black run.
- **Controllers** list the areas, lifts, runs and buses, set the opening time, and see which areas are about to be cut off from each village. They close lifts and runs and cancel bus departures, and are first told which areas that would cut off. They can report for any lift or hold it. They also say who attends what, give out the roles, and can demote or disable each other.

Every open page follows the others' changes.

## Try it
You need Stet, and Node 22.15 or later. Start the server from this folder:

    ADMIN_EMAIL=you@example.com ADMIN_PASSWORD=a-long-password stet run --watch

The first build can take a minute or two. It prints "Open http://127.0.0.1:8081" when it's ready.

1. Open that address, press **Sign in**, and enter that email address and password. You're now the resort's controller.
2. Go to **Resort**, and press **Load a sample resort**.
3. Go to **Way home**. Choose Seeboden under **I'm at**, and Arvenried under **I'm staying in**.

The last departure is at 15:44, since the Seelift closes at 15:45. What the page says depends on the time in Switzerland, which is at its top right.

| Swiss time | What you see |
|-|-|
| 08:30 to 15:44 | It says "Leave Seeboden by 15:44" and counts down. The timetable takes the Seelift, the Panorama and the Arvenbahn, and is in Arvenried at 16:11. |
| 15:45 to 16:44 | It says "No way to Arvenried without a bus", and offers a way with a bus if you leave by 16:44. |
| 16:45 to 23:59 | It says "No way to Arvenried", and "The last departure from Seeboden was at 15:44." |
| 00:00 to 08:29 | It says "The resort opens at 08:30", and then "Leave Seeboden by 15:44" with the timetable, but no countdown. |

To see the time move, go to **Gates**, give the Seelift a wait of 10 minutes, and go back to **Way home**. The last departure is now at 15:34. You can also invite attendants under **People**, and `stet run` prints the mail that it would send them.

## What's proved, and what's only tested
The server's answers are proved. The last departure that it gives works, and no later one does. No route uses a stopped lift or gets to one too late. Attendants can only update their own lifts, and can't reopen what the controller has closed. **Everything on the page is only tested,** and so are accounts and Swiss time.

The rest of this section has the details, subject by subject.

### Routes and last departures
These are proved for any saved resort at any time, with buses on or off, and with any holds. A route "works" if it gets home by the listed travel times and the waits as they're now reported. src/way_home.stet has the exact meaning.
- Every lift and run is listed, with its stop or closure, and with today's wait, early closings and hold. Every bus is listed, with its timetable and today's cancellations. Nothing is left out or made up.
- Whoever leaves between the opening and a last departure can get home, and nobody who leaves later can. There's no time only if there's no way from the opening on.
- That goes for a visitor's own time, for their list of other areas, and for the time with "Use buses" switched the other way. It also goes for the cut-off board, which has every area for every village.
- A timetable leads from the visitor's area to their village with no gaps, and never starts before the opening. No route that leaves then is home sooner. There's one for leaving now exactly when that works.
- Each lift and run on it is boarded before it closes today, counting its queue. None is stopped, closed or harder than was asked for.
- It only takes a bus if buses are on. That departure is in the timetable and isn't cancelled, and the visitor is there at least 3 minutes before.
- A stranded visitor is offered just the villages that they can still reach, with buses on or off as they chose, and each with its last departure. An offer only uses harder runs than they asked for if it has to. Before the opening, the offers are for someone who leaves at the opening.

It's only tested which lift or bus the board names as deciding a departure, and what order each list is in. So is that, with buses off, the choice among equally quick routes is the one that a resort with no buses would get.

### Warnings
These are proved on the same terms.
- The warning before a closing names an area and a choice of runs exactly when someone who leaves there now can reach a village, but couldn't after the closing. Before the opening, that's for someone who leaves at the opening.
- Its first list has buses off. Its list "Even with buses" has them on, and is there exactly when the resort has a bus. A cancellation's warning is that second list.
- The warning before a hold is given just to that lift's attendants and the controllers. It has each end that the lift carries people to, and when someone who boards in the last minute gets there. It's empty only if that minute is before the opening.
- For each end, it says whether they can reach a village without a black run, only with one, or not at all. It goes by the routes as they are before the hold.

It's only tested that an early closing's warning puts the new time on the right lift or run, and that a warning lists each set of choices once for a village. So is that a closing or a cancellation, once it's saved, has the effect that its warning assumed, and that a hold changes none of its last riders' routes.

**An empty warning doesn't prove that nobody is stranded.** It leaves out people who are already in a queue, at a bus stop or between areas, and those who set off later.

### Reports and orders
These are proved.
- A report is only accepted for a lift, from one of its attendants or a controller. A controller's early closing has to be an order.
- "Running", "Reopen" and entering or cancelling an early closing are refused if what they'd replace isn't what the sender saw. "Running" is also refused while the controller has the lift closed.
- An early closing can't be in the past, and has to be before the usual time, or the held one. An attendant's can't be later than the controller's.
- Nothing else is refused, as long as the lift or run exists. So a stop, a wait or a closure is always accepted from someone who may send it.
- Each report or order is saved as it was sent, and changes nothing else but the log. So entering a wait can't clear a stop, or touch another lift.
- Each adds a line to the log that names that lift or run, and its sender. Only a "Running" or a "Reopen" that finds nothing to end may add none.

It's only tested that a new stop, closure or cancellation is always told apart from the one before it. Refusing a late "Running", "Reopen" or "Restore" depends on that.

### Holds
These are proved.
- No lift is open more than 30 minutes past its usual time, or past 23:59, whatever is pressed or edited. Nothing that a hold saves counts on another day.
- Only a lift can be held, and only by its attendants and the controllers. Their hold is accepted exactly when all of these are true:
  - The lift is neither stopped nor closed.
  - Its closing time is the one that they saw, and hasn't come.
  - The new time is within those limits.
  - For an attendant, it isn't past a closing that a controller has ordered.
  - For a controller, the lift's ordered closing is the one that they saw.
- An attendant's hold leaves every order as it was. No hold changes any order unless the lift's ordered closing is the one that its sender saw.
- After a hold, the lift closes exactly 10 minutes later, even if it was closing early. Nothing else changes but that lift's closing times, and a new line in the log that names the lift and its sender.
- A held time stands in for the usual one, so with no early closing, the lift closes then.
- Editing a lift ends a hold past its usual time exactly when the edit changes that time.

It's only tested that the page sends what the card showed at the press, and which reason a refused hold gives.

### Buses
These are proved.
- A controller's cancellation is accepted exactly when the departure is in the timetable and its minute hasn't passed. So is a restoring, unless the saved cancellation isn't the one that they saw.
- Each changes only that departure, for today, and adds a line to the log that names the bus and its sender. Only a "Restore" that finds nothing to end may add none.
- An edit leaves alone the cancellations of the times that it keeps.
- The departures that are accepted from the form are 1 to 60 different times, each of which arrives by 23:59.

It's only tested that those are the times that were typed, and that a cancellation goes when its departure does.

### Every change to the saved data
These are proved.
- An attendant can only report for their own lifts, or hold them.
- Only a controller can close or reopen anything, cancel or restore a departure, change the resort, its buses or its opening time, or say who attends a lift.
- A controller's early closing is never saved as a report, which an attendant could cancel.
- Every lift and run joins areas that exist, and every bus joins two villages. No change makes a run go uphill, though one that an earlier release saved can still be there.
- Nobody changes another's stay.
- A new line of the log has its real sender and time. No line is edited, and only old ones are dropped.

Two more rules are checked on every change, which isn't saved if it breaks one. Only a controller sets someone else's name. And a line is added to the log for each hold, and for each change to a report, an order or the cancellation of a departure that's still in the timetable. That check also covers calls that are added later, which the proofs about the log above don't.

It's only tested that lines are kept for a full week, and how they're worded. So is that a controller's valid opening time, areas, lifts, runs, buses and postings are accepted, that names are unique, and that a lift's reports, orders and postings go with it.

### Where a visitor is staying
It's proved that their village, and whether they've saved one, makes no difference to the replies and refusals that anyone else gets, or to what anyone else's calls save. That covers the calls that are listed in src/privacy.stet. The compiler also checks that only one function can open a saved stay.

The proof leaves out loading the sample, joining, signing in, passwords and People. It's only tested that those don't give away a stay, and that only a controller can tell someone's email address. Each secret is played in two ways, and every call is tried for a difference, but mail isn't compared. That a stay comes back as it was saved is only tested too.

### Where the proofs stop
- They end at the server's reply, and say nothing of the page, of a call that panics, or of how long a call takes.
- They take Stet's word for how its store keeps rows, and for who sent a request and what their role is.
- They take "today" and "now" from the same function as the code does.

So these are only tested as well.
- The page's countdown, map, notices, questions and forms are tested. That includes that a visitor's first answer has their remembered choices, and that an early closing is saved, backed out of or reported as not saved.
- The date and time in Switzerland are tested.
- Accounts and roles are tested. So is that only controllers see the cut-off board, the log and the people, and that an attendant sees just their own lifts under Gates, and loses one when they're taken off it.
- It's tested that nothing is lost when several people act at once, or when the server restarts.

The tests also compare the plans, warnings and last riders of generated resorts with a plain minute-by-minute model, which shares nothing with the claims.

## Limits
### Routes and times
- A last departure has no margin for a slower skier.
- The resort has one opening time for every day, and lifts and runs have none of their own. A two-way lift has one closing time for both ways.
- A wait counts all day, however old it is, and a visitor isn't told when it was reported.
- A bus has no stops in between, no delays and no weekday timetables. Only today's departures can be cancelled, so one that won't run tomorrow can't be taken out the evening before, except by editing the timetable.
- When two routes have the same last departure, the cut-off board can name a lift that isn't on the route that its link shows.
- An uphill run that an earlier release saved is used in routes until a controller mends it, and nothing points it out.

### Closings, warnings and holds
- The warnings leave out people who are already queuing, waiting for a bus or on their way.
- An early closing that's ordered well ahead gets no warning, since anyone who left at once would still get home.
- "Close now" doesn't wait for its warning, and shows nothing in its place meanwhile.
- Editing or removing anything under Resort counts at once, and neither warns nor is logged. So dropping today's last bus, or changing a held lift's usual time, can strand people with no question asked.
- An early closing that's waiting for its warning lives only in its tab. Signing out from another tab drops it unasked, and so may a phone that discards the tab.
- A controller's hold ends their order once it reaches the usual time, and an attendant can then hold the lift further. The question doesn't say so.
- A controller's hold ends an attendant's report that came after the press, if that didn't change the card's closing time.

### Screens and accounts
- The log shows its latest 200 lines, though a week's are kept, so many reports of waits can push a recent closure out of sight. Two people with the same name can't be told apart in it.
- "Nobody attends" leaves out a lift whose only attendant has never accepted their invitation, even once that has expired.
- A visitor who follows "Sign in to have your village and runs remembered" comes back to an empty form on Black, and has to choose again.
- On a shared device, Back after signing out shows where that visitor is staying, since the page copies a remembered stay into its address.
- With no signal, a route stays while its screen is open, but a change of screen or a reload may lose it.
- The map places areas where the controller put them, so the signs of two that are close can overlap, and sooner on a phone.

## Working on it
    stet test --scripts    # runs the tests, and tries the built server
    stet prove --thorough  # proves the claims
    stet accept            # records the stored types, after they change

NOTES.md has the rules. Start reading at src/state.stet, which has the saved data and what every change has to follow. src/today.stet turns that into each lift's and bus's status, and src/search.stet and src/journeys.stet find the routes. src/trips.stet answers visitors, and src/cut_offs.stet gives controllers their board and their warnings. The screens are in site/src/.

### Stet's parts
The page uses the starter's look, data_table, zoomable, icons, avatar, dialog, tabs, menus, relative_time and MultiSelect.
- It doesn't use SearchableSelect for areas. A resort has few, and a phone's own picker is easier with gloves on.
- It has no toasts. Each save shows in the place where it was made, and one that fails after its form has gone is in the page's own notices.
- It doesn't use data_table for the cut-off board or for people. The first is a short list for each village, and the second has a field in each attendant's row.

## Putting it online
Stet's support for web pages is still experimental.

For a hosting service, run `stet release --verify --target x86_64-linux-gnu` and then `stet deploy docker`, which adds a Dockerfile and out/backup. Ship everything in out/, and give it these settings.
- HOST=0.0.0.0 serves other machines, and PORT is 8080 by default. HOSTS lists the names that people call it by, separated by commas, such as lifts.example.com or a router's nas.lan or nas.fritz.box. The server refuses any other, apart from an address or a local name such as localhost.
- STET_BEHIND_PROXY=https says that a proxy in front of it handles TLS. With no proxy, as on a local network, set it to `none`. Passwords and cookies then travel unencrypted.
- DATA is the folder that it saves in, which has to be on a disk that lasts. After the first start, set DATA_THERE=1, so that it won't start empty if that disk is missing. Back it up with `out/backup --from FOLDER --to NEW_FOLDER`, and never with cp.
- ADMIN_EMAIL and ADMIN_PASSWORD add a controller. Use an address that's yours, since its mail can reset the password. If no controller can sign in, a new address adds another.
- SMTP is the mail relay's HOST:PORT, and SMTP_LOGIN is user:password@HOST if it needs a login. MAIL_FROM is the sender's address, and SITE_URL is where a mail's links lead.
