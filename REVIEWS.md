# Reviews

## 2027-01-09, at d6e7d55
One bug, which needs two controllers acting on the same lift within moments of each other. No wrong departure or route, lost data or leak was found.

### What I tried
- Read the spec, the ticket, the server, the claims and the screens.
- In scenes: colleagues' changes while a question is open, late and lost requests, no signal, a hidden tab, midnight, signing out, a restart during a hold, and random steps on five screens.
- On the built server, partly in Chromium: strangers' calls, 16 holds at once and then `kill -9`, six open pages as a lift closed, phone widths, odd names, addresses and departure times, and the board's deciding lift against each of the sample's timetables.
- A resort of 120 areas, 432 lifts and runs and 132 buses. No call that I timed took over 30 ms, and each screen opened in about half a second.

### Bug
**A controller's hold ends another controller's order that came after the question was asked.** From the sample resort, at 15:30:
1. Ann reports that the Seelift is closing early at 15:40.
2. Under Gates, a controller presses "Hold 10 more minutes", and is asked "Hold Seelift open until 15:50?"
3. Under Lifts, a second controller orders it closed at 15:42. An order for 15:40 does the same.
4. The first controller presses "Hold it".

*The right answer* is a refusal that leaves the order standing. NOTES.md says that "any change to an early closing" is "refused if someone has changed that since the screen showed it". Its rule that a controller's hold replaces any other order is fair for one that their card showed, but this card had none when they pressed. The early closing's own form does refuse in this situation.

*The program* accepts the hold, and tells neither controller. The order is gone, and Lifts shows "Open late" and 15:50. The log has "Ordered to close at 15:42" and then "Held until 15:50". With no order left, Ann can hold it twice more, to 16:10.

### For the owner to decide
I saw each of these. Each may be deliberate, but could hurt someone. The worst are first.
1. **The warnings leave out people who are already queuing or on their way.** At 15:30, with a wait of 15 minutes at the Seelift, its dialog says "Closing it now would cut nobody off", though it's the last way to Arvenried without a bus for those in its queue. At 17:43, cancelling the last Bus 2, at 17:45, says "Nobody who uses buses would be cut off", though they were told to be at the stop by 17:42.
2. **An early closing that's ordered well ahead gets no warning.** At 10:00, an order to close the Seelift at 12:00 is saved with no question, since anyone who left at 10:00 would still get home.
3. **Editing under Resort strands people with no warning and no line in the log.** With the Seelift held until 16:15, changing its usual time to 15:50 at 16:00 shuts it at once, and the form doesn't mention the hold. The log still ends with "Held until 16:15". Dropping Bus 2's 17:45 at 17:20 does the same to its passengers. README.md's limits only give the bus.
4. **"Close now" doesn't wait for its warning.** If the warning takes 8 seconds to come, the dialog shows nothing in its place, and the button closes the lift. The dialog for cancelling a bus says that it's finding out, and waits.
5. **A controller's hold can hand their own order over to the attendant.** Once it reaches the usual time, the order ends, and the attendant can hold the lift up to the 30 minutes. The question doesn't say so.
6. **A wait counts all day, however old it is.** One of 60 minutes, entered at 10:00, tells a visitor at 15:00 that there's no way by the Seelift. Their screen doesn't say when it was reported.
7. **The log can fail to show who did what.** After 200 reports of waits, a closure from minutes before can't be seen on any screen. Two attendants with the same name can't be told apart in it.
