# One Radio, Five Trucks

This is a puzzle that's played in a web page. Five trucks share one radio channel, so every order moves all of them. You have to get one to the outpost with the mail, and bring all five to a depot, in as few orders as you can. There are twelve routes to learn on, a new one each day, and a workshop for making your own and sending them to friends.

It's written in Stet, and drawn in HTML and SVG. Stet's pages are experimental, and this one has only been tried in Chromium.

## Try it
You need Stet, and Node 22.15 or later. Run this in the project's folder:

    stet run

Open http://127.0.0.1:8080/?route=1, and press three arrow keys:

1. **Right** sends every truck east, and truck 5 delivers the mail.
2. **Down** brings them all to the bottom row.
3. **Left** takes them into the depot.

A postcard says "The mail got through", and gives you three stars for 3 orders, with 52 cans burned and 22 left.

If you're working on the code, `stet run --watch` follows your changes, `stet test` runs the tests (some need Chromium), and `stet prove` proves the claims. `stet release` writes the site to site/dist.

## How to play
Give an order with the radio's arrows or the arrow keys, or by dragging on the map. To see what it would do first, point at an arrow, hold the drag, or press Shift and an arrow key. **Z** undoes, **Y** redoes and **R** restarts. **H** asks the scout for a hint, which is the next order of a shortest win, or how many orders to undo if there's no win left. Hints and undoing are free. Sound is off until you turn it on.

A route's par is the fewest orders that win it, and earns three stars. Up to two over earns two, and any other win earns one. Only the twelve routes count toward the total of 36.

The browser keeps your scores and your unfinished drives, in its logbook. Tabs on the same route share one drive, and a tab that slept through another's orders catches up in place of its first move.

### How the trucks move
1. Fuel in tanks plus fuel burned always equals the fuel issued, in whole cans.
2. An order moves every truck, a square at a time and all at once, until it's before a ridge or on a marker. Sand costs two cans to enter, and any other square one.
3. A truck stops before any square that it can't pay for.
4. Trucks that stop together even out their tanks. Leftover cans go to the lowest numbers first.
5. An empty truck blocks its square from the moment that it runs dry until it's given fuel, even in a depot.

The brief, in SPEC.md, leaves these points open, so they were decided here:
- Trucks that have fuel can pass each other and stand on one square. Passing shares nothing.
- Trucks have stopped together if they end an order on one square, or if one faces an empty truck on the next square. That takes in everyone on both squares, and carries on along a line of empty trucks.
- Depots and the outpost are markers, and the map's edge is a ridge. A truck in a depot still obeys the radio, so all five have to be home at once.
- Any truck can deliver the mail.
- An order that moves no truck and no fuel isn't counted.

### Today's run
In Routes, "Today's run" goes by your own date at the moment that you press it. Its words catch up within a minute of midnight, or of the tab's waking, and a route that's open at midnight stays open.

From Monday to Friday it opens that date's **run**, as at `?day=2027-03-05`, which has a par of at least 7. On Saturday and Sunday it opens a **long haul**, as at `?haul=2027-03-06`, which has a par of at least 10. Both are legal routes that you can copy into the workshop, and their addresses work on any day.

A weekend's `?day=` address opens a run too, though Routes doesn't lead there. A weekday has no long haul, so its `?haul=` address names no route. Any address that names none leads to the first route that you haven't won, or to route 1 if you've won them all.

### Making a route
"Make a route", in Routes, opens your draft in the workshop, at `?workshop`. The buttons beside it replace the draft with blank gravel, or with a copy of the route that was last open, as it starts and with its title. After a reload in the workshop, that's route 1.

Choose a ground or a truck, and click or drag on the map. With the keyboard, Tab to the map, move with the arrow keys, and press Space or Enter. Nothing here gives an order. **Z** undoes and **Y** redoes, with or without Ctrl. A stroke is one change, and so are a resize, a spell of typing in the title and replacing the draft. Resizing keeps the north-west corner, and drops the ground that no longer fits. A truck that doesn't fit is off the map, until it's placed again or the map grows back to its square.

A **legal route** has 3 to 10 squares on each side, exactly one outpost and at least one depot. Each truck is on the map, off ridges and the outpost, with 0 to 24 cans. Trucks may start on one square, and share nothing before the first order.

The scout gives a verdict after every change. It lists all that makes the draft illegal, or says "Par N", "No orders can win this route" or "Too big for the scout to check". Only a draft with a par can be driven or sent.

A route is sent as a **link**, such as `?map=gggo-gsrg-dggg&trucks=A1.4-B1.4-C1.4-A2.4-D3.4&title=Salt`. The rows run from north to south, with g for gravel, s for sand, r for a ridge, m for a marker, d for a depot and o for the outpost. Each truck has its square and its cans, in number order. The title is plain text, is cut to 40 Unicode code points, and is "A homemade route" if it's blank or left out. The page that opens a link works out the par itself. A link that's malformed, illegal, unwinnable or too big gets a notice saying which, saves nothing, and leads to the first unwon route.

**Your routes**, in Routes, lists each made route that you've opened for play, once and under its latest title, with the last opened first. Removing one keeps its score and its drive. The removal is saved at once, but its card stays until Routes is closed, with an Undo that puts the route back as it was. If another tab opens it meanwhile, it's listed again, and there's nothing to undo.

## What players can rely on
6. A route's id always means the same map, trucks and par, since scores are saved under it. Its title is free to change.
7. A date always means the same run and the same long haul, for everyone, since an address and a score name only the date and which of the two it is.
8. Every route that can be played or sent can be won in exactly its par, and no fewer.
9. Hints are true, and until a route is won the scout always has advice. If it reaches its limit, it says "I can't see that far", and how many orders to undo to reach a win that it knows, even if that's all of them.
10. No winnable route is called unwinnable, and no verdict is shown for an earlier draft.
11. A link opens exactly the map, trucks and fuel that were sent, for anyone.
12. No route ever shows or changes another's score or drive. A made route's belong to its map, trucks and fuel, whatever its title, and even an exact copy of another kind of route has its own. A long haul's are apart from those of its date's run.
13. Damage to one saved best or drive never costs another, so long as the logbook is still JSON, and it never goes unmentioned. Nothing is repaired by guessing, so a drive with one bad order is dropped whole, and so is an entry that's written twice. The page says "Some saved progress couldn't be read." until that's dismissed, and sets the damaged text aside as "logbook.unread". The next save keeps all that could be read.
14. In any sideways window from 667 by 375 up, a route opens with its whole map and the four arrows in view, and the workshop with its whole map. If that window is at most 860 wide or 560 high, the map stays on the left, and all else scrolls beside it.

## Limits
**Searching**
- The scout gives up a search after 150,000 positions, where a position is the trucks' squares, their fuel and whether the mail is delivered. A made route that isn't settled by then is too big to check. The limit is a count, so it's the same on every device, and it takes about a second in Chromium. Searches run on another thread, and the page waits for them only if that thread's script can't be loaded.
- A hint gets three such searches, however long the drive. Two are shared between where the trucks are and the positions before that, and the third is from the start. So a lost player may be sent further back than is needed, as far as where they left the win that the scout found from the start. The slowest known hint takes about four seconds, and leaving the route calls it off.
- A long haul is worked out each time that it's opened. That typically takes half a second in Chromium, and several at worst. A slower device gets the same route.

**Saving**
- Only the current orders of a drive are saved, and a win is kept only as its count. R doesn't ask first, so a restart or an undo is final once the page is reloaded, its address changes or another tab drives that route.
- The logbook is one value in the browser's local storage. A killed browser can lose its last minute, and two tabs that save within milliseconds can lose one save, even a win. If a save fails and another tab then saves, the first tab shows a notice and saves nothing until it's reloaded, so it can show stars that it doesn't keep.
- A logbook that's no longer JSON can't be read at all. Only the latest damaged one is set aside, if there's room, and the page never offers it back. A best that's edited by hand is believed.
- There's one draft, which tabs share and a reload keeps. Its last 1,000 changes can be undone, but not after a reload, or once another tab has changed it. Replacing it doesn't ask first, so a slip on "From blank gravel" and a reload lose it for good.
- The draft and Your routes are saved apart from the scores, so damage to them costs none, and it gets no notice. A damaged draft gives way to blank gravel, and the next change saves over it, with no copy if its map or trucks were damaged. A damaged entry is left out of Your routes, and a list that can't be read at all starts again. A par that's edited by hand shows in the list until its route is opened.
- Your routes has no limit, but a long list slows Routes. It opens in under a second with 50 of the largest maps, and takes over two with 300. Once Routes is closed or the page is reloaded, only its link brings a removed route back.

**The keys and the screen**
- Rule 14 falls short on a touch screen that's over 860 wide and 560 high, where the header is taller. A tall map can run 10 pixels past the window's foot, and under a very long title the lowest arrow can lose 6.
- The letter keys go by the letter that's typed, so they do nothing on a layout such as Russian. The buttons do the same jobs, and Ctrl+Z works in the workshop.
- Forced colors (high contrast) aren't catered for. The workshop's fuel menus show "1." for 16 cans, and in the light scheme the open route's name in Routes is nearly white on white.
- A stroke goes on painting if the page never hears the mouse button lift, as might happen after a context menu. Undo takes it back.
- The radio can leave out a truck that couldn't pay for sand, if another then runs dry in front of it.

## What's proved
These hold for any map, any fuel and any orders. The proofs are about the rules and not the page around them, and they don't show that the code never panics, or that a search ends.

- **Driving.** No tank goes below nothing, and the fuel adds up at every square. At each step a truck moves exactly when it can pay and no ridge, marker or empty truck stops it, and it pays what rule 2 says. An order is just those steps, and only the first can leave a marker. It always ends, and fuel is shared once, when no truck can go further. A reason that's given for a halt is true.
- **Sharing.** Of two trucks that stop together, even at the two ends of a queue, the lower number ends with as much as the other, or one can more. Fuel never passes between trucks that didn't stop together.
- **Winning.** The mail is delivered when a truck reaches the outpost, and a route is won exactly when it's delivered and all five are in depots. Orders are carried out in turn, and one is counted exactly when it comes before the win and changes something. Playing the counted orders again leads to the same position, and the animation has each of their steps in turn. A win earns three stars exactly when it isn't over par.
- **Pars.** A win that the solver finds is real, and no fewer orders win. If it says that there's no win, there's none. So the par of a run, a long haul or a made route is true. That a run or a long haul is legal, reaches its least par and gets the same par in the workshop is checked each time that one is made, and a map that falls short is dropped.
- **Hints.** An order that the scout names begins a shortest win, of the length that it gives, and it names one whenever a full search finds a win from where the trucks are. If it says that you can't finish, you can't, and it names the fewest orders to undo. If it can't see that far, it has seen more positions than one search may, and there's a win after undoing as many as it says. It always has one of those answers on a run, a long haul or a made route that isn't won yet. A hint sees at most 450,012 positions, by the solver's own count.
- **Verdicts.** A route is called illegal exactly when it is, and each flaw that's named is real. One that's given a par is legal, one that's called unwinnable has no win, and one is called too big only if the solver gave up. A search of an earlier draft never supplies the verdict on a different one.
- **Links and drafts.** A legal route's map, trucks and fuel are read back from its link exactly, and a link opens only the route that it spells. Resizing keeps the ground that still fits, adds only gravel, and leaves the trucks and their fuel as they are.
- **Ids.** Two legal made routes have the same id exactly when they have the same map, trucks and fuel. A made route or a long haul never has the id of another kind of route.

## What's only tested
- **All that the page adds to the rules** rests on tests. That covers showing the right position, words, hint and verdict, scoring the right count of orders, and saving each score and drive under its own route. It also covers the controls, undo, tabs, Today's run, painting, copying a route, Your routes, damaged saves (rule 13) and the layouts (rule 14).
- **That ids and dates keep their maps** (rules 6 and 7) is tested for the twelve routes, the runs of 2027, the long hauls of 2027 and 2028, and a few far dates. It's also only tested that the twelve and the dates all have different ids.
- **The twelve routes' pars,** and that the scout always has advice on them, are tested with the proved solver.
- **That the solver answers within its limit** is only tested, since the proofs would let it give up every time. So is the rule that every date has its route. In one trial of the years 2027 to 2126, none needed more than 1,056 of the 2,000 candidate maps that a date may try. A date that ran out would get a notice, and lead to the first unwon route.
- **Some details of the rules** are left to tests. They are which square lies in each direction and which ground a map has there, that every halt has a reason, which wins earn two stars and which one, and that every flaw is listed. So are the way that a truck faces and the cans that it's shown to gain, a link's title, and putting a link into an address and taking it out again.

Nothing checks how the tones sound, and the page hasn't been tried on a real phone or with a screen reader.

## The code
site/layout.css has the four layouts, and says which window gets each. The rest is in site/src.

| Files | What they have |
|-|-|
| desert, sharing, convoy, leg, trip, route | The rules of driving, with no vars or views |
| campaign, survey | The twelve routes, and the runs and long hauls, which are picked from random candidates |
| solver, advice | The search behind pars, and the hints |
| plan, link, verdict, homemade, draft | Made routes: what's legal, their links, their verdicts, the route that a link opens, and changes to a draft |
| solver_proof, link_proof | The definitions and lemmas behind those two files' claims |
| frames, chatter | A trip as an animation, and as words on the radio |
| game, navigation, scout, controls, beeps, drafting | The page's state |
| progress, shelf | The saved scores and drives, and the saved list of made routes |
| logbook, salvage, damage | The scores' saved form, reading what's left of a damaged save, and telling the player |
| app, map/, panels/, dialogs/, workshop/ | The views |

A file's tests and styles are beside it, under the same name. layout.tests and dated_routes.tests cut across several files, and fixtures.tests, driving.tests, making.tests and calendar.tests have the helpers that tests share.

The page uses Stet's look, icons, dialog, shortcuts, toasts, extra/undo and extra/gestures. It leaves these parts out:
- extra/data_table isn't used, since the fuel gauges and the cards in Routes have a fixed order and nothing to filter.
- extra/zoomable isn't used, since a map always fits, and a drag on it is an order or a stroke.
- tooltips isn't used, since pointing at an arrow already shows its effect on the map.
- widgets/list_keys isn't used, since it moves along a list, and the workshop's cursor moves over a grid.
- The workshop doesn't use extra/gestures, since a stroke begins at the press, and needs squares and not motions.
- A removal's Undo isn't a toast, since several would cover the list on a phone.
