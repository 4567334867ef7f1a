# Reviews

## 2027-01-09, at d6e7d55
One bug, which needs two controllers acting on the same lift within moments of each other. No wrong departure or route, lost data or leak was found.

### What I tried
- Read the spec, the ticket, the server, the claims and the screens.
- In scenes: colleagues' changes while a question is open, late and lost requests, no signal, a hidden tab, midnight, signing out, a restart during a hold, and random steps on five screens.
- On the built server, partly in Chromium: strangers' calls, 16 holds at once and then `kill -9`, six open pages as a lift closed, phone widths, odd names, addresses and departure times, and the board's deciding lift against each of the sample's timetables.
- A resort of 120 areas, 432 lifts and runs and 132 buses. No call that I timed took over 30 ms, and each screen opened in about half a second.

### Bug
**A controller's hold ends another controller's order that came after the question was asked.** From the sample resort, at 15:30:
1. Ann reports that the Seelift is closing early at 15:40.
2. Under Gates, a controller presses "Hold 10 more minutes", and is asked "Hold Seelift open until 15:50?"
3. Under Lifts, a second controller orders it closed at 15:42. An order for 15:40 does the same.
4. The first controller presses "Hold it".

*The right answer* is a refusal that leaves the order standing. NOTES.md says that "any change to an early closing" is "refused if someone has changed that since the screen showed it". Its rule that a controller's hold replaces any other order is fair for one that their card showed, but this card had none when they pressed. The early closing's own form does refuse in this situation.

*The program* accepts the hold, and tells neither controller. The order is gone, and Lifts shows "Open late" and 15:50. The log has "Ordered to close at 15:42" and then "Held until 15:50". With no order left, Ann can hold it twice more, to 16:10.

### For the owner to decide
I saw each of these. Each may be deliberate, but could hurt someone. The worst are first.
1. **The warnings leave out people who are already queuing or on their way.** At 15:30, with a wait of 15 minutes at the Seelift, its dialog says "Closing it now would cut nobody off", though it's the last way to Arvenried without a bus for those in its queue. At 17:43, cancelling the last Bus 2, at 17:45, says "Nobody who uses buses would be cut off", though they were told to be at the stop by 17:42.
2. **An early closing that's ordered well ahead gets no warning.** At 10:00, an order to close the Seelift at 12:00 is saved with no question, since anyone who left at 10:00 would still get home.
3. **Editing under Resort strands people with no warning and no line in the log.** With the Seelift held until 16:15, changing its usual time to 15:50 at 16:00 shuts it at once, and the form doesn't mention the hold. The log still ends with "Held until 16:15". Dropping Bus 2's 17:45 at 17:20 does the same to its passengers. README.md's limits only give the bus.
4. **"Close now" doesn't wait for its warning.** If the warning takes 8 seconds to come, the dialog shows nothing in its place, and the button closes the lift. The dialog for cancelling a bus says that it's finding out, and waits.
5. **A controller's hold can hand their own order over to the attendant.** Once it reaches the usual time, the order ends, and the attendant can hold the lift up to the 30 minutes. The question doesn't say so.
6. **A wait counts all day, however old it is.** One of 60 minutes, entered at 10:00, tells a visitor at 15:00 that there's no way by the Seelift. Their screen doesn't say when it was reported.
7. **The log can fail to show who did what.** After 200 reports of waits, a closure from minutes before can't be seen on any screen. Two attendants with the same name can't be told apart in it.

## 2027-01-09, a second review, at 7b797cf
Two bugs, both in the page and both on a slow connection. The code hasn't changed since the review above, so its bug and its gaps still stand. I found no wrong time from the server, and no saved data that was lost.

### What I tried
I looked where the first review didn't.
- In scenes: leaving a form while it waits, two waits sent out of order, typing across a reload, two controllers in one edit form, numbers as the Swiss write them, invitations that are repeated, withdrawn or expired, a change of role or an ended session under an open screen, both changes of summer time, and the server's clock put back.
- On the built server: upgrading from the data of 38fd614 and of c5e009f, a saved file that's cut short, damaged or missing, a second copy on the same folder, another ADMIN_EMAIL, and two controllers demoting each other at once, 60 times.
- In Chromium: a first load on a slow connection, a signal that drops during it, and a server that stops answering.
- The board against the visitor's timetable, for 31,350 departures in the sample, with random waits and early closings. The times always agreed.

### Bugs
**1. A controller's early closing is dropped with no word if they move on before its warning comes.** From the sample resort, at 15:00, with replies that take 1.5 seconds:
1. Under Lifts, open the Seelift's dialog, enter 15:05, and press "Close early". The form dims.
2. Before the reply comes, press the dialog's × ("Done") or Escape. Using the form under Gates and then pressing "Cut-offs" does the same.

*The right answer* is to ask the question anyway, or to say that nothing was saved. NOTES.md says that the controller is shown the warning and "can go ahead or back out", and that "a warning never forbids a closing". Leaving doesn't count as backing out either: the same steps with 15:40, which needs no question, save the order. So do "Close now" and an attendant's "Close early".

*The program* asks nothing, saves nothing and shows no notice, so it's just the closings that would cut people off that are lost. The gate is never told, and at 15:20 a visitor at Seeboden still has "Leave Seeboden by 15:44" for Arvenried. With no signal for 5 seconds, the order for 15:40 is lost in the same way, though NOTES.md says "if the page can't get the warning, it says so and asks".

**2. A visitor whose remembered stay says Blue is first shown a black run's route, and its later time.** In the sample resort:
1. Sign in, and have Tschuggen and Blue remembered.
2. In Chromium, at 400 kbit/s with a delay of 400 ms, load `/?from=gletschersee&home=tschuggen`. That's the address that a friend would send who chose those two places and left the runs alone.

*The right answer* is 15:14, by the Eislift, or no answer until that's known. NOTES.md says that the runs come from the address "if they're there, and otherwise from the visitor's remembered stay".

*The program* shows "Leave Gletschersee by 15:59", down the Moräne and the Kanonenrohr, with Black marked as chosen. That's 45 minutes too late for them. It appears after 0.9 seconds, goes blank for a moment, comes back, and only turns to 15:14 after 5.8. If the signal drops as it comes back, it stays, with just the notice that the page is out of date. On a fast connection it lasts a quarter of a second.

### For the owner to decide
I saw each of these. Each may be deliberate, but could hurt someone. The worst are first.
1. **A hold can carry people up to a summit that has no way down.** The Gamslift can be held from 16:00 to 16:30. Whoever boards at 16:29 reaches Gamshorn at 16:37, and both of its runs closed at 16:30, so no village can be reached. No route sends them up, but Lifts says "Open late", and the attendant is only asked "Hold Gamslift open until 16:30?"
2. **Once "This page couldn't be brought up to date" is dismissed, nothing says that the page is old.** After 20 more minutes with no signal, the countdown was still running for a route by a lift that had since stopped.
3. **A bus that doesn't run every day can't be taken out the evening before.** Timetables have no weekdays, and only today's departures can be cancelled, so routes use it from midnight until a controller cancels each one. The other way is to edit the timetable, and put it back later.
4. **"Sign in to have your village and runs remembered" loses those choices.** The visitor comes back to an empty form on Black. One who had Blue and 15:14 from Gletschersee to Tschuggen, and only chooses their places again, gets 15:59.
5. **"Nobody attends" leaves out a lift whose only attendant has never accepted their invitation,** even once that has expired. Their row still just says "Invited".
6. **When two routes have the same last departure, the board can name a lift that isn't on the one that's shown.** With a wait of 20 minutes at the Luzibahn, the board has "16:29 Mittelgrat, Luzibahn closes 16:50" for Sankt Luzi. Its link gives the Murmelweg and the Luzipiste.
7. **On a shared device, Back after signing out shows where that visitor is staying,** since the page copies a remembered stay into its address.
