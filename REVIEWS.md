# Reviews

## 2027-01-08, of 786bf22
One small bug was found, and none in driving, fuel, sharing, pars or hints. Everything was tried on the built site, in Chromium.

### Bug: when Routes is left open past midnight, "Today's run" is still yesterday's
- **Input.** At 22:00 on Friday 5 March 2027, open `?day=2027-03-05` and win it, with west, north, east, south, east, north, east. Press "More routes", and leave the tab there. At 09:00 on Saturday, come back and press "Today's run". (The page's clock was moved on for this. It also happens when Routes is opened at 23:59:57, and the clock simply runs for a few seconds.)
- **The right answer.** Routes says "A long haul for the weekend", and opens "The long haul of 2027-03-06". README.md says that Today's run goes by the player's own date, and that on Saturday and Sunday it opens a long haul.
- **What it did.** A minute after the tab woke, Routes still said "A new desert every day". "Today's run" led to `?day=2027-03-05`, the run that was already won. Opening Routes again puts it right, and nothing is lost.

### For the owner to decide
README.md allows each of these, and each could hurt a player. All were seen.
1. **A hint on a long haul can take over 20 seconds.** On `?haul=2027-07-04`, give the orders E N E N S N S N S E N S, and press H. The radio said "Having a look…" for 27 seconds, and then "I can't see that far. Undo 12 orders, and I know a way." That advice is right, and the page answers meanwhile. These orders were picked to be slow, by burning little fuel, but a lost player could give them. The only time that README.md gives for the scout is about a second, which is for one search. Should a hint have a limit as a whole?
2. **One bad entry in the logbook takes away every star, with no notice.** With two routes won, and the order "up" written into a third's saved drive, route 1 showed no stars. The next order saved a logbook with no scores. The old one is kept as "logbook.unread", which the page never offers back.
3. **A win can be shown and not kept.** Fill the storage, give an order, free the storage, give an order in another tab, and then win in the first. It warns that it can't save, shows three stars, and has none after a reload. A win just before the browser was killed was lost too.
4. **One slip and a reload lose work for good.** That goes for R on a drive, and for "From blank gravel" on the only draft. Neither asks first. Nor does Remove in "Your routes", which has no undo at all.

### What else was tried
- **The proved rules, as the page runs them.** A separate model and solver, written for this review, agreed with the page on 176 random made routes of up to 10 by 10. That covered every verdict, 1,349 orders and 172 hints, with empty trucks and shared starting squares among them.
- **Long hauls.** The twelve routes and all 104 long hauls of 2027 had the same par on the page, in the workshop and by that solver. All 627 of 2028 to 2033 opened with a par of at least 10, and the slowest, 2029-12-09, took 4.7 seconds. One was won at par by hints, across a reload, and added nothing to the 36 stars.
- **Dates.** Time zones from Honolulu to Kiritimati, either side of midnight, the night after the clocks change, Thai, Persian and Arabic locales, and the years 0000 and 9999.
- **Addresses and titles.** Some 40 odd or broken addresses, with huge numbers, bad escapes and a row of 5,000 squares. Titles with `&`, `#`, `%`, emoji and right-to-left text came through Copy link whole, or cut at 40.
- **Doing things twice, or at once.** Restart twice, a double click and a held Enter on Remove, keys under a dialog, five addresses in quick turn, two tabs on one draft, and Back to a page that had missed another tab's orders.
- **A poor device.** Full storage, blocked storage, a missing worker script, and touch on a screen 360 pixels wide.

Other browsers, a real phone, a screen reader and the sound weren't tried.

## 2027-01-08, of 6dbac44
This review looked where the one above didn't. It found one small bug, in the layout. The code is the same, so the bug and the questions above still stand. Everything was tried on the released site, in Chromium, with phones and keyboards emulated.

### Bug: on a phone held sideways, the map doesn't fit the screen
- **Input.** Open `?route=1` on a touch screen 844 pixels wide and 390 high, or 667 by 375. To see the rest of the map, swipe up on it.
- **The right answer.** The whole map can be seen at once, as it can with the phone upright. README.md says that "a map always fits", and gives that as the reason why it can't be zoomed or panned.
- **What it did.** Less than half of the map showed. It's 446 pixels high, so no scrolling shows all of it. The same goes for the rest of the twelve, at up to 478 pixels, and for `?haul=2027-03-06`. The radio's arrows begin 757 pixels down, so the map is all but out of sight when they're used. The swipe didn't scroll, but ordered the trucks north. In the workshop, at 667 by 375, such a swipe painted four ridges. Undo takes either back, and a swipe beside the map does scroll, though at 667 that strip is 33 pixels wide.

### For the owner to decide
All were seen. The first three are gaps that README.md names, or that follow from one.
1. **A damaged draft is lost with no notice.** With one wrong letter in the saved draft's map, the workshop showed blank gravel and said nothing. The next click saved over it, and no copy was kept, as one is of a logbook.
2. **Two tabs that save at the same instant lose a win.** That happened 10 times in 10, with clicks timed by a script. One player could hardly do it.
3. **On a device with one core, a slow hint holds up the next route.** Ask for the slow hint of the review above, and open Today's run. It took 14 seconds, and a verdict in the workshop took 16. With two cores or more, neither waited. (The page was told how many cores it had.) Slow hints are rare, though. After 180 random drives on the twelve, the days and the long hauls, the slowest took 3 seconds.
4. **Z, R and H do nothing on a Russian keyboard layout.** The buttons do the same jobs, and Ctrl+Z works in the workshop.
5. **In forced colors (high contrast), the workshop's fuel menus show "1." for 16 cans.** In the light scheme, the open route's name in Routes is also nearly white on white.
6. **A stroke goes on painting if the page never hears the mouse button lift.** Moving the mouse from E1 to E5, with no button down, painted the whole column. This was seen only by leaving out that event. A context menu in mid-stroke might do the same.

### What else was tried
- **What the page says, which isn't proved.** A separate model followed random sessions on 83 made routes, with undo, redo, restart, reload, Back and a frozen tab. It agreed on 1,140 previews, the tanks after 970 orders, and the postcards of 112 wins of one, two and three stars. All 2,148 lines on the radio were true. One left out a truck that couldn't pay for sand, where another then ran dry in front of it.
- **An update.** On 116 dates from 2026 to 2035, the run had the same map, trucks and par as at 27b31d6, before long hauls. That version's scores and drives were kept. A tab left open on it shared a drive with a new tab, and still got hints.
- **Hosting.** The site worked in a subfolder, at index.html, with a tracking parameter, and over plain HTTP, where the copied link pasted whole.
- **Replacing work and getting it back.** A draft came back by Undo after it was replaced, its replacement was driven, and another tab saved a drive. So did a drive, after R and choosing the same route again.
- **Input.** Double clicks in Routes didn't reach the radio or the draft beneath. Caps Lock, a held Enter, Japanese input in the title, typing into a full title, control characters in a link's title, clicks at the edges of squares, and scrolling in mid-stroke all did no harm.
- **Sound.** No tone was started while it was off. Once on, it stayed on after a reload, and started the tones for orders, sharing, the mail and the win. Nobody listened to them.

Other browsers, a real phone and a real screen reader still haven't been tried.
