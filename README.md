# One Radio, Five Trucks

A puzzle in a web page. Five trucks share one radio channel, so every order moves all of them. Get one to the outpost with the mail, and bring all five to a depot, in as few orders as you can. There are twelve routes, a new one for each day, a long haul for each Saturday and Sunday, and any that players make and send to each other.

It's written in Stet, and drawn in HTML and SVG. Stet's pages are experimental, and this one has only been tried in Chromium.

    stet run --watch    # serves it at http://127.0.0.1:8080 (needs Node 22.15 or later)
    stet test           # runs the tests, some of them in Chromium
    stet prove          # proves the claims
    stet release        # writes the site to site/dist

## Playing
- **Give an order** with the radio's arrows or the arrow keys, or by dragging on the map.
- **Look first** by pointing at an arrow, holding a drag, or pressing Shift and an arrow key.
- **Z** undoes, **Y** redoes and **R** restarts. **H** asks for a hint, which is the next order of a shortest win, or how many orders to undo if there's no win left.
- Par is the fewest orders that win, and earns three stars. Up to two over earns two, and any other win earns one. Hints and undoing are free.
- The browser keeps your scores and your unfinished drives. Tabs on the same route share one drive, and a tab that slept through another's orders catches up in place of its first move. Sound is off until you turn it on.
- **A saved best or drive that can't be read costs only itself,** and nothing is repaired by guessing, so a drive with one bad order is dropped whole, and so is an entry that's written twice. The page says "Some saved progress couldn't be read." until that's dismissed, and sets the damaged logbook aside as "logbook.unread". The next save keeps all that could be read.
- **In any sideways window from 667 by 375 up,** a route opens with its whole map and the four arrows in view, and the workshop with its whole map. If the window is at most 860 wide or 560 high, the map stays on the left, and all else scrolls beside it.

## Today's run and the long haul
- **Today's run,** in Routes, goes by the player's own date at the moment that it's pressed. Its words catch up within a minute of midnight, or of the tab's waking, and a route that's open at midnight stays open. From Monday to Friday it opens that day's run, at `?day=2027-03-05`.
- **On Saturday and Sunday it opens a long haul,** at `?haul=2027-03-06`, with a par of at least 10. Each date has its own, which is the same for everyone, and its address opens it on any day. It plays like a day's run, can be copied into the workshop, and doesn't count toward the 36 stars.
- **A weekend's `?day=` address still opens the run that it always has,** with its own score and drive, though Routes no longer leads there. Players may have sent that address or won that run, so rules 6 and 7 keep it.
- A weekday has no long haul, so its `?haul=` address leads to the first unwon route, like any other that names no route.

## Making a route
- **Routes** has "Make a route", which opens the workshop, at `?workshop`, on your draft. Beside it are two ways to replace the draft: with blank gravel, or with a copy of the open route as it starts, title and all. In the workshop, that's the route that was last open, or route 1 after a reload, and the button names it.
- **Choose a ground or a truck,** and click or drag on the map. From the keyboard, Tab to the map, move with the arrow keys, and press Space or Enter. Nothing in the workshop gives an order.
- **Z** undoes and **Y** redoes, with or without Ctrl. A stroke is one change, and so are a resize, a spell of typing in the title and replacing the draft.
- Resizing keeps the north-west corner. Ground that no longer fits is dropped. A truck that doesn't is off the map, until it's placed again or the map grows back to its square.
- **The verdict** follows every change. It's all that makes the draft illegal, or "Par N", "No orders can win this route" or "Too big for the scout to check". Only a draft with a par can be driven or sent.
- **A legal route** has 3 to 10 squares on each side, exactly one outpost and at least one depot. Each truck is on the map, off ridges and the outpost, with 0 to 24 cans. Trucks may start on one square, and share nothing before the first order.
- **The link** is `?map=ROWS&trucks=TRUCKS&title=TITLE`, as in `?map=gggo-gsrg-dggg&trucks=A1.4-B1.4-C1.4-A2.4-D3.4`. Rows run from north to south, with g for gravel, s sand, r ridge, m marker, d depot and o outpost. Each truck has its square and its cans, in number order. The title is plain text, cut to 40 characters (Unicode code points), and is "A homemade route" if it's blank or left out.
- The page that opens a link works out the par itself. A link that's malformed, illegal, unwinnable or too big gets a notice saying which, saves nothing, and leads to the first unwon route.
- **Your routes,** in Routes, lists each made route that was opened for play, once, last opened first, under its latest title. Removing one keeps its score and its drive. Made routes don't count toward the 36 stars.
- **A removal can be undone until Routes is closed.** It's saved at once, but its card stays, with Undo in place of Remove. The route returns to its place, with its title. If another tab opens it meanwhile, that lists it again, and there's nothing to undo.

## The rules
1. Fuel in tanks plus fuel burned always equals the fuel issued, in whole cans.
2. An order moves every truck, a square at a time and all at once, until it's before a ridge or on a marker. Sand costs two cans to enter, and any other square one.
3. A truck stops before any square that it can't pay for.
4. Trucks that stop together even out their tanks. Leftover cans go to the lowest numbers first.
5. An empty truck blocks its square until it's given fuel.

The brief leaves these open, so they were decided here:
- Trucks that have fuel can pass each other and stand on one square. Passing shares nothing.
- Trucks have stopped together if they end an order on one square, or if one faces an empty truck on the next square. That takes in everyone on both squares, and carries on along a line of empty trucks.
- An empty truck blocks its square from the moment that it runs dry, even in a depot.
- Depots and the outpost are markers, and the map's edge is a ridge. A truck in a depot still obeys the radio, so all five have to be home at once.
- Any truck can deliver the mail.
- An order that moves no truck and no fuel isn't counted.

Players rely on these too:

6. A route's id always means the same map, trucks and par, since scores are saved under it. Its title is free to change.
7. A date always means the same day's run, and the same long haul, since an address and a score name only the date and which of the two it is.
8. Pars and hints are true, and until the route is won the scout always has advice. If a search or a whole hint reaches its limit, the scout says "I can't see that far", and how many orders to undo to reach a win that it knows, even if that's all of them.
9. A made route that can be played or sent can be won in exactly its par, and no fewer. No winnable route is called unwinnable, and no verdict is shown for an earlier draft.
10. A link opens exactly the map, trucks and fuel that were sent, for anyone.
11. No route ever shows or changes another's score or drive. A made route's belong to its map, trucks and fuel, whatever its title, and are apart from those of the twelve, the days and the long hauls, even for an exact copy. A long haul's are apart from those of its date's run.
12. A long haul can be won in exactly its par, and no fewer, and that par is at least 10. It's a legal route, and the scout always has advice on it.
13. Damage to one saved best or drive never goes unmentioned, and never costs another, so long as the logbook is still JSON.
14. Today's run opens the route for the player's own date at the moment that it's pressed.

## Limits
- **The scout gives up after 150,000 positions,** where a position is the trucks' squares, their fuel and whether the mail is delivered. A made route that isn't settled by then is too big to check. The limit is a count and not a time, so it's the same on every device. Reaching it took about a second in Chromium, on another thread. If the browser can't load that thread's script, the page waits for the search.
- **A whole hint gets three such searches,** however long the drive. One is from where the trucks are, what's left of two goes on stepping back an order at a time, and the third is from the start. So a lost player may be sent further back than is needed, as far as where they left the win that the scout found from the start. The slowest that's known took just over four seconds in Chromium. Leaving the route calls the hint off, so it never holds up the next one.
- **A long haul is worked out each time it's opened,** on another thread. In Chromium, those of 2028 typically took half a second, and the slowest took three. A slower device takes longer, and gets the same route.
- **A restart or an undo can't be reversed after a reload,** and R doesn't ask first. Only the current orders are saved, so a slip on R is final once the page is reloaded, its address changes or another tab drives that route. A winning drive isn't kept either, only its count.
- **Scores may not survive a crash or a damaged logbook.** They're one value in the browser's local storage. A killed browser can lose its last minute, and two tabs that save within milliseconds can lose one save, even a win. A logbook that's no longer JSON can't be read at all. Only the latest damaged one is set aside, if there's room, and the page never offers it back. If a save fails and another tab then saves, the first tab shows a notice, and saves nothing until it's reloaded, so it can show a win's stars and not keep them. A best that's edited by hand is believed.
- **There's one draft,** which tabs share and a reload keeps. Its last 1,000 changes can be undone, but not after a reload, or once another tab has changed it. Replacing it doesn't ask first, so a slip on "From blank gravel" and a reload lose it for good.
- **The draft and the list are each saved apart from the scores,** so damage to them costs none. A damaged draft gives way to blank gravel with no notice, and the next change saves over it. If its map or trucks were damaged, no copy is kept. An entry that's damaged is left out of the list, and a list that can't be read at all starts again, both with no notice. A par that's edited by hand shows in the list until its route is opened.
- **The list has no limit,** but a long one slows Routes. It took under a second to open with 50 of the largest maps, and over two with 300.
- **A removal is final once Routes is closed,** or the page is reloaded. Only the route's link brings it back then.
- **The letter keys go by the letter that's typed,** so Z, Y, R and H do nothing on a layout such as Russian. The buttons do the same jobs, and Ctrl+Z works in the workshop.
- **Forced colors (high contrast) aren't catered for.** The workshop's fuel menus show "1." for 16 cans, and in the light scheme the open route's name in Routes is nearly white on white.
- **A stroke goes on painting if the page never hears the mouse button lift,** as might happen after a context menu. Undo takes it back.
- **The radio doesn't tell of every halt.** It can leave out a truck that couldn't pay for sand, if another then runs dry in front of it.

## What's proved
These hold for any map, any fuel and any orders. They all have the same two gaps:
- **The proofs cover the rules, and not the page around them.** It's only tested that the page shows the right position, words, hint and verdict, scores the right count of orders, and saves each score and drive under its own route.
- It isn't proved that the code never panics, or that a search ends.

**Driving** (desert, convoy, leg)
- No tank goes below nothing. At every square of every drive, fuel in tanks plus fuel burned equals what the route issued.
- At each step a truck moves exactly when it can pay and no ridge, marker or empty truck stops it. It then pays two cans for sand, or one for any other square. Which square lies in each direction, and which ground a map has there, are only tested.
- An order is just those steps, one after another, and only the first can leave a marker. It always ends, and fuel is shared once, when no truck can go further. No truck is driven into a ridge, and an empty one doesn't move.
- The reason that's given for a truck's halt is true. That there's always a reason is only tested.
- The mail is delivered when a truck reaches the outpost. A route is won exactly when the mail is delivered and all five are in depots.

**Sharing** (sharing, convoy)
- Of two trucks that stop together, even at the two ends of a queue, the lower number ends with as much as the other, or one can more.
- Fuel never passes between trucks that didn't stop together. So a truck that met nobody keeps what it had.

**Trips** (trip, frames, route)
- Orders are carried out in turn, each from where the last one ended. An order is counted exactly when it comes before the win and changes something. Playing the counted orders again leads to the same position.
- The animation's frames hold the start, and then each order's steps and its shared tanks, in turn, with none added or left out. The way that a truck faces, and the cans that it's shown to gain, are only tested.
- A win earns three stars exactly when it isn't over par. Which wins earn two, and which one, is only tested.

**Pars** (solver, survey)
- A win that the solver finds is a real one, and no fewer orders win. If it says that there's no win, there's none. It may also give up, and the proofs would let it do so every time. That it answers within its limit is only tested.
- A day's run and a long haul can each be won in exactly their par, and no fewer. The twelve routes' pars are only tested.
- A run's par is at least seven, and a long haul's at least ten. Both are legal routes, and the same map, trucks and fuel get the same par in the workshop. This is checked each time that one is made, and a map that falls short is dropped.
- It's only tested that every date has its run or long haul, that its map never changes, and that Today's run picks the right one.

**Hints** (advice)
- If the scout names an order, that begins a shortest win, of the length that it gives.
- If it says that you can't finish, you can't, and it names the fewest orders to undo for there to be a win.
- If it can't see that far, there's a win after undoing as many as it says, though fewer might do. It says this only after seeing more positions than one search may.
- However long the drive, a hint's searches see at most 450,012 positions between them, by the solver's own count. How long those take is only measured.
- Whenever one full search finds a win from where the trucks are, the scout names its first order.
- Until you've won, it always has one of those three answers on a day's run, a long haul or a made route. For the twelve routes, that's only tested.

**Made routes** (plan, link, verdict, homemade, draft)
- A route is called illegal exactly when it breaks a rule under "A legal route", and each flaw that's named is real. That every flaw is listed is only tested.
- A draft or a link that's given a par is legal, and can be won in exactly that many orders, and no fewer. One that's called unwinnable has no win. One is called too big only if the solver gave up on it.
- A search of an earlier draft never supplies the verdict on a different one.
- A legal route's map, trucks and fuel are read back from its link exactly as they were written, and a link opens only the route that it spells. Putting the link into an address, taking it out again, and the title are only tested.
- Resizing keeps the ground that still fits, adds only gravel, and leaves the trucks and their fuel as they are. Painting, copying a route, undo and the list of routes are only tested.

**The ids that scores are saved under** (homemade, survey, campaign)
- Two legal made routes have the same id exactly when they have the same map, trucks and fuel.
- A made route or a long haul never has the id of another kind of route. That the twelve and the dates all have different ids is only tested.

## What's only tested
- Whole runs of orders are compared with a separate, plain model, on the twelve routes and on generated maps of up to 12 squares by 12. Some are one square wide, so that queues form in all four directions.
- Each of the twelve pars is checked against the proved solver. The solver is also compared with trying every list of orders on small maps.
- Tests pin the id, map, trucks and par of the twelve routes and of every day of 2027. They also pin the map, trucks and par of a leap day and of the first and last dates, and read a logbook in today's format. One day's trucks, depot and par are read back from the page.
- Tests pin every long haul of 2027 and 2028, and those of the first and last weekends. Page tests open one from Routes, win it by hints, reload it, send it to a friend on a Monday and copy it into the workshop. They check that it keeps its score and drive apart from its date's run, and that Routes leads to one on every weekend of 2028. Today's run is pressed at generated moments around midnight, in three time zones.
- No weekend is known to have no long haul. In a single run over the years 2027 to 2126, none needed more than 1,056 of its 2,000 candidates, no two had the same map, and pars ran from 10 to 16. About two in three are 10.
- No day is known to have no route. In a single run over the years 2027 to 2126, none needed more than 200 of its 2,000 candidates. A test reaches that notice by allowing the survey a single candidate.
- In page tests, two `tested claim`s in game.stet check after every event that the page counts just the orders that the trip does, and that the picture comes to rest on the trip's position. Generated sessions of orders, undos, redos, restarts and reloads are compared with a plain model of the history, in one tab and across three.
- Page tests read back the trucks, the tanks, the ledger, the preview, the radio's words and the scores. They also cover the keys, drags with a mouse or a finger, interrupted drives and drags, reloads, damaged saves, full storage, a tab that has slept, one dialog at a time and today's date in two time zones.
- Generated logbooks have any of their bests and drives damaged, and reach the page as it loads, from another tab or while it sleeps. Every sound entry has to outlast the next save, with the notice and the copy just when something was lost.
- Page tests make, send, open, play, list, remove and put back made routes, and try each kind of link that's refused. They paint by mouse, finger and keyboard, interrupt strokes, change the draft during a search, refuse a copy, and damage the draft and the list. Generated workshop sessions in two tabs are compared with a plain model, and so are six random sessions of removals and undos. The forms of a link, a made route's id, a saved draft and a saved list are pinned.
- In Chromium, tests measure that each preview arrow begins under its own truck, that maps of every extreme shape fit the window, and that on a phone 360 pixels wide the margins' letters and numbers are about 12 pixels or more. Trucks that share a square are drawn smaller, and so are their numbers. They also measure that the map and the arrows are in view on three sideways phones, and in ten sideways windows up to 3840 by 2160.

Nothing checks how the tones sound, and it hasn't been tried on a real phone.

## The code
It's all in site/src.

| Files | What they have |
|-|-|
| desert, sharing, convoy, leg, trip, route | The rules, with no vars or views |
| campaign, survey, solver, advice | The twelve routes, the daily one, the long haul, and the search behind pars and hints |
| solver_proof | The invariants and lemmas behind the solver's claims |
| plan, link, verdict, homemade, draft | Made routes: what's legal, their links, their verdicts, the route that a link opens, and changes to a draft |
| link_proof | What a link means, for link's claims |
| frames, chatter | A trip as an animation, and as words on the radio |
| game, progress, navigation, scout, controls, beeps, drafting, shelf | The page's state |
| app, map/, panels/, dialogs/, workshop/ | The views |

Of Stet's parts it uses the look, icons, dialog, shortcuts, toasts, extra/undo and extra/gestures. It leaves out extra/data_table, since the five fuel gauges have nothing to sort or filter and must stay in the order of their numbers; extra/zoomable, since a map always fits and a drag on it is an order or a stroke; tooltips, since pointing at an arrow already shows its effect on the map; and widgets/list_keys, since it moves along one list, and the workshop's cursor moves over a grid. Your routes are picture cards in a fixed order, like the twelve, so they aren't a table either. A removal's Undo is on its card and not in a toast, since any number may be waiting, and their toasts would cover the list on a phone. The workshop doesn't use extra/gestures, since a stroke has to begin at the press, and needs squares and not motions.
