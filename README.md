# One Radio, Five Trucks

A puzzle in a web page. Five trucks share one radio channel, so every order moves all of them. Get one to the outpost with the mail, and bring all five to a depot, in as few orders as you can. There are twelve routes, and a new one for each day.

It's written in Stet, and drawn in HTML and SVG. Stet's pages are experimental, and this one has only been tried in Chromium.

    stet run --watch    # serves it at http://127.0.0.1:8080 (needs Node 22.15 or later)
    stet test           # runs the tests, some of them in Chromium
    stet prove          # proves the claims
    stet release        # writes the site to site/dist

## Playing
- **Give an order** with the radio's arrows or the arrow keys, or by dragging on the map.
- **Look first** by pointing at an arrow, holding a drag, or pressing Shift and an arrow key.
- **Z** undoes, **Y** redoes and **R** restarts. **H** asks for a hint, which is the next order of a shortest win, or how many orders to undo if there's no win left.
- Par is the fewest orders that win, and earns three stars. Up to two over earns two, and any other win earns one. Hints and undoing are free.
- The browser keeps your scores and your unfinished drives. Sound is off until you turn it on.

## The rules
1. Fuel in tanks plus fuel burned always equals the fuel issued, in whole cans.
2. An order moves every truck, a square at a time and all at once, until it's before a ridge or on a marker. Sand costs two cans to enter, and any other square one.
3. A truck stops before any square that it can't pay for.
4. Trucks that stop together even out their tanks. Leftover cans go to the lowest numbers first.
5. An empty truck blocks its square until it's given fuel.

The brief leaves these open, so they were decided here:
- Trucks that have fuel can pass each other and stand on one square. Passing shares nothing.
- Trucks have stopped together if they end an order on one square, or if one faces an empty truck on the next square. That takes in everyone on both squares, and carries on along a line of empty trucks.
- An empty truck blocks its square from the moment that it runs dry, even in a depot.
- Depots and the outpost are markers, and the map's edge is a ridge. A truck in a depot still obeys the radio, so all five have to be home at once.
- Any truck can deliver the mail.
- An order that moves no truck and no fuel isn't counted.

## What's proved
These hold for any map, any fuel and any orders, in calls that return. It isn't proved that the code never panics.
- No tank goes below nothing, and tanks plus burned equals issued at every square of a drive. After any list of orders, that's still what the route issued (convoy.stet, leg.stet, trip.stet).
- At each step a truck moves exactly when it can pay and no ridge, marker or empty truck stops it, and it then pays that square's cost. Sand costs more than gravel (convoy.stet, desert.stet). That an order is made of just those steps, and a trip of just its orders, is only tested.
- Every order comes to an end, and fuel is shared only when no truck can go further. No truck ends up driven into a ridge, and an empty one doesn't move (leg.stet).
- Of two trucks that stop together, the lower number ends with as much as the other, or one can more. A truck that met nobody keeps what it had, and each group keeps its total (convoy.stet, sharing.stet). That two separate groups are never taken for one is only tested.
- The mail is delivered at the step when a truck is on the outpost. A win is exactly that and all five in depots, and three stars go to just the wins that aren't over par (convoy.stet, route.stet).

## What's only tested
- Whole runs of orders are compared with a separate, plain model, on small generated maps.
- The solver, which gives the pars and the hints, is compared with trying every list of orders on small maps. Each of the twelve pars is checked against it.
- Each day of 2027 has a route, with a par of seven or more. On any day, a route is solved before it's offered, and the page says so if it finds none. No test reaches that notice.
- Page tests read back the trucks, the tanks, the ledger, the preview, the radio's words and the scores. They also cover the keys, drags with a mouse or a finger, interrupted drives, reloads, damaged saves and two tabs.

Nothing checks how the tones sound, and it hasn't been tried on a real phone.

## The code
It's all in site/src.

| Files | What they have |
|-|-|
| desert, sharing, convoy, leg, trip, route | The rules, with no vars or views |
| campaign, survey, solver, advice | The twelve routes, the daily one, and the search behind pars and hints |
| frames, chatter | A trip as an animation, and as words on the radio |
| game, progress, navigation, scout, controls, beeps | The page's state |
| app, map/, panels/, dialogs/ | The views |

Of Stet's parts it uses the look, icons, dialog, shortcuts, toasts, extra/undo and extra/gestures. It leaves out extra/data_table, since the five fuel gauges have nothing to sort or filter and must stay in the order of their numbers; extra/zoomable, since a map always fits and a drag on it is an order; and tooltips, since pointing at an arrow already shows its effect on the map.
