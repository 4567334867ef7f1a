# Last Lift Home

A ski resort's lift status page, which works out the latest time to leave each area and still get back to your own village. It's a web page and its server, written in Stet.

- **Visitors** choose where they are, where they're staying and the hardest run that they'll ski. They see the last departure with a countdown, its timetable and its route on a piste map, or else what they can still reach. They need no account, but one remembers their village.
- **Attendants** report their own lifts as running, stopped or closing early, and enter the wait.
- **Controllers** list the areas, lifts and runs, and say who attends what. They see which areas are about to be cut off from each village and which lift decides it, and they're told whom a closure would strand before they order it. Controllers give out the roles, and can demote or disable each other.

Every open page follows the others' changes. NOTES.md has the rules, and the open questions.

## Starting it
It needs Node 22.15 or later.

    ADMIN_EMAIL=you@example.com ADMIN_PASSWORD=a-long-password stet run --watch

Open http://127.0.0.1:8081, sign in with those details, and press **Load a sample resort** under **Resort**. Invite attendants under **People**; `stet run` prints the mail that it would send. The sample's lifts all close by 17:00, Swiss time, so in the evening everywhere is cut off.

    stet test --scripts    # runs the tests, and tries the built server
    stet prove             # proves the claims
    stet accept            # records the stored types, after they change

Start reading at src/state.stet, which has the saved data and its rules. src/today.stet turns that into each lift's status, src/search.stet and src/journeys.stet find the routes, and site/src/ has the screens.

## What's proved
About routes, for any resort:
- A timetable gets through each queue before that lift closes, whether that's at its usual time or early. It never uses anything that's stopped, closed or harder than was asked for, and it leads from the visitor's area to their village with no gaps.
- No route leaves later than the last departure that the search finds, and it only finds no way if there's none.
- A lift's status, which routes are made from, includes its saved stop and closure, and the wait and the early closings for the day that it's asked about.

About every change to the saved data:
- An attendant changes only the reports of their own lifts.
- Only a controller can close or reopen anything, change the resort, or say who attends a lift.
- Every lift and run joins areas that exist.

The compiler also checks that only one function can look at where a visitor is staying.

## What's only tested
- The step from a request to those routes and back: today's date and time in Switzerland, passing on the visitor's choices, and picking the search's answer for their area.
- That the route is the quickest one. It's compared with a plain minute-by-minute model, as the last departure is.
- That a report or an order is saved as it was sent, that a stale one is refused, and that waits and early closings end at midnight.
- The other places that a stranded visitor can reach, the cut-off board, and the warning before a closure.
- That only controllers see that board, the log and the people, and that nobody can find out where another visitor is staying.
- Everything on the page, including the countdown and the map.

That nobody changes another's stay, or forges a line of the log, is checked on every change.

## Stet's parts
The page uses the starter's look, data_table, zoomable, icons, avatar, dialog, tabs, menus, relative_time and MultiSelect. It leaves these out:
- SearchableSelect, for areas. A resort has few, and a phone's own picker is easier with gloves on.
- Toasts. Each save shows in the place where it was made.
- data_table, for the cut-off board and for people. The first is a short list for each village, and the second has a field in each attendant's row.

## Putting it online
Stet's pages are experimental, and `stet doc KNOWN.pages` lists their known bugs.

For a hosting service, run `stet release --verify --target x86_64-linux-gnu` and then `stet deploy docker`, which adds a Dockerfile and out/backup. Ship everything in out/, and give it these settings. `stet doc DEPLOY BACKUPS` has the rest.
- HOST=0.0.0.0 serves other machines, and PORT is 8080 by default. HOSTS lists the names that people call it by, separated by commas, such as lifts.example.com or a router's nas.lan or nas.fritz.box. The server refuses any other, apart from an address or a local name such as localhost.
- STET_BEHIND_PROXY=https says that a proxy in front of it handles TLS. With no proxy, as on a local network, set it to `none`. Passwords and cookies then travel unencrypted.
- DATA is the folder that it saves in, which has to be on a disk that lasts. After the first start, set DATA_THERE=1, so that it won't start empty if that disk is missing. Back it up with `out/backup --from FOLDER --to NEW_FOLDER`, and never with cp.
- ADMIN_EMAIL and ADMIN_PASSWORD add a controller. Use an address that's yours, since its mail can reset the password. If no controller can sign in, a new address adds another.
- SMTP is the mail relay's HOST:PORT, and SMTP_LOGIN is user:password@HOST if it needs a login. MAIL_FROM is the sender's address, and SITE_URL is where a mail's links lead.
