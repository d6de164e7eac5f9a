# Reviews

## 2027-01-08, of 786bf22
One small bug was found, and none in driving, fuel, sharing, pars or hints. Everything was tried on the built site, in Chromium.

### Bug: when Routes is left open past midnight, "Today's run" is still yesterday's
- **Input.** At 22:00 on Friday 5 March 2027, open `?day=2027-03-05` and win it, with west, north, east, south, east, north, east. Press "More routes", and leave the tab there. At 09:00 on Saturday, come back and press "Today's run". (The page's clock was moved on for this. It also happens when Routes is opened at 23:59:57, and the clock simply runs for a few seconds.)
- **The right answer.** Routes says "A long haul for the weekend", and opens "The long haul of 2027-03-06". README.md says that Today's run goes by the player's own date, and that on Saturday and Sunday it opens a long haul.
- **What it did.** A minute after the tab woke, Routes still said "A new desert every day". "Today's run" led to `?day=2027-03-05`, the run that was already won. Opening Routes again puts it right, and nothing is lost.

### For the owner to decide
README.md allows each of these, and each could hurt a player. All were seen.
1. **A hint on a long haul can take over 20 seconds.** On `?haul=2027-07-04`, give the orders E N E N S N S N S E N S, and press H. The radio said "Having a look…" for 27 seconds, and then "I can't see that far. Undo 12 orders, and I know a way." That advice is right, and the page answers meanwhile. These orders were picked to be slow, by burning little fuel, but a lost player could give them. The only time that README.md gives for the scout is about a second, which is for one search. Should a hint have a limit as a whole?
2. **One bad entry in the logbook takes away every star, with no notice.** With two routes won, and the order "up" written into a third's saved drive, route 1 showed no stars. The next order saved a logbook with no scores. The old one is kept as "logbook.unread", which the page never offers back.
3. **A win can be shown and not kept.** Fill the storage, give an order, free the storage, give an order in another tab, and then win in the first. It warns that it can't save, shows three stars, and has none after a reload. A win just before the browser was killed was lost too.
4. **One slip and a reload lose work for good.** That goes for R on a drive, and for "From blank gravel" on the only draft. Neither asks first. Nor does Remove in "Your routes", which has no undo at all.

### What else was tried
- **The proved rules, as the page runs them.** A separate model and solver, written for this review, agreed with the page on 176 random made routes of up to 10 by 10. That covered every verdict, 1,349 orders and 172 hints, with empty trucks and shared starting squares among them.
- **Long hauls.** The twelve routes and all 104 long hauls of 2027 had the same par on the page, in the workshop and by that solver. All 627 of 2028 to 2033 opened with a par of at least 10, and the slowest, 2029-12-09, took 4.7 seconds. One was won at par by hints, across a reload, and added nothing to the 36 stars.
- **Dates.** Time zones from Honolulu to Kiritimati, either side of midnight, the night after the clocks change, Thai, Persian and Arabic locales, and the years 0000 and 9999.
- **Addresses and titles.** Some 40 odd or broken addresses, with huge numbers, bad escapes and a row of 5,000 squares. Titles with `&`, `#`, `%`, emoji and right-to-left text came through Copy link whole, or cut at 40.
- **Doing things twice, or at once.** Restart twice, a double click and a held Enter on Remove, keys under a dialog, five addresses in quick turn, two tabs on one draft, and Back to a page that had missed another tab's orders.
- **A poor device.** Full storage, blocked storage, a missing worker script, and touch on a screen 360 pixels wide.

Other browsers, a real phone, a screen reader and the sound weren't tried.
