/* Where everything goes, in a window of any shape. There are four layouts, in this order below:

   Layout    Window                                    What it does
   Columns   Large and upright                         The map is on the left, and the panels on the right.
   Fitted    Large and sideways                        Columns, with the whole map and the arrows in view.
   Stacked   Small, and upright or under 560 wide      Everything is in one column, and drawn tighter.
   Pinned    Small, sideways and at least 560 wide     Stacked, but the map stays on the left as the rest scrolls.

   A window is large if it's over 860 pixels wide and over 560 high. The map's lettering goes by the
   width alone, whatever the layout, so that's in map/terrain.css and map/trucks.css. */

/* Columns, which the others start from. */
.page {
  --gutter: 20px;
  --foot: 12px;
  --row-gap: 10px;
  --column-gap: 24px;
  --panel-width: 360px;
  --heading-height: 76px; /* The briefing may be taller, but the workshop's heading never is. */

  /* These two are measured, so measure again after changing the header or the radio. The first is
     with a mouse, and a touch screen's header is 12px taller, which README.md gives as a limit.
     The second is from the radio's top to just under its lowest arrow. */
  --header-height: 53px;
  --radio-reach: 330px;

  --above-heading: calc(var(--header-height) + var(--row-gap));
  --above-map: calc(var(--above-heading) + var(--heading-height) + var(--row-gap));

  /* The map is as wide as it can be while its whole height fits in the window. That's reckoned for
     a map of the usual shape, with some slack for one that's a little taller. */
  --slack: 44px;
  --map-width: max(520px, (100dvh - var(--above-map) - var(--foot) - var(--slack)) * 1.3);
  --map-height: calc(var(--map-width) / 1.25);

  max-width: calc(var(--map-width) + var(--column-gap) + var(--panel-width) + 2 * var(--gutter));
  margin: auto;
  padding: 0 var(--gutter) var(--foot);
}

.page > header { display: flex; flex-wrap: wrap; align-items: center; gap: 4px; padding: 10px 0 }
.waiting { display: flex; align-items: center; justify-content: center; gap: 10px; height: 60dvh }

main {
  display: grid;
  grid-template-columns: minmax(0, 1fr) var(--panel-width);
  gap: var(--row-gap) var(--column-gap);
  padding-top: var(--row-gap);
}

main > .field { grid-area: field }

.play { grid-template-areas: "briefing goals" "field dashboard"; grid-template-rows: auto auto }
.play .briefing { grid-area: briefing; min-height: var(--heading-height) }
.play .goals { grid-area: goals; align-self: center }
.play .dashboard { grid-area: dashboard; display: grid; align-content: start; gap: 14px }

.workshop {
  grid-template-areas: "intro history" "field particulars" "field grounds" "field garage" "field report";
  grid-template-rows: var(--heading-height) auto auto auto 1fr;
}

.workshop .intro { grid-area: intro }
.workshop .history { grid-area: history; place-self: center end }
.workshop .particulars { grid-area: particulars }
.workshop .grounds { grid-area: grounds }
.workshop .garage { grid-area: garage }
.workshop .report { grid-area: report }

/* Fitted. The map and the arrows may use the page's foot, and end just clear of the window's. */
@media (orientation: landscape) and (width > 860px) and (height > 560px) {
  .page {
    --clearance: 2px;
    --map-height: min(
      var(--map-width) / 1.25,
      100dvh - var(--above-map) - var(--clearance),
      100cqh + var(--foot) - var(--clearance)
    );
  }

  /* The map gives way to a briefing that runs long. A spacer makes the first two rows end at the
     page's foot, so 100cqh is the height that the briefing leaves. The workshop needs none. */
  .play {
    grid-template-areas: "briefing goals" "field dashboard" ". dashboard";
    grid-template-rows: minmax(min-content, 0) auto 1fr;
    row-gap: 0;
  }

  .play::before { content: ""; grid-area: 1 / 1 / 3; height: calc(100dvh - var(--above-heading) - var(--foot)) }
  .play :is(.field, .dashboard) { margin-top: var(--row-gap) }
  .play .field { container-type: size }

  /* Any higher, and it would push the radio's arrows out of sight. */
  .play .briefing {
    max-height: calc(100dvh - var(--above-heading) - var(--row-gap) - var(--radio-reach) - var(--clearance));
    overflow-y: auto;
  }
}

/* Stacked, which Pinned starts from. */
@media (width <= 860px), (height <= 560px) {
  .page { --gutter: 10px; --map-height: 480px; max-width: 620px }
  .page > header { padding: 4px 0 }
  .page > header button { padding-inline: 10px }
  .page > header h1 { font-size: 1.05rem }

  /* The header's buttons keep their words for a screen reader. */
  .page > header .caption { position: absolute; width: 1px; overflow: hidden; clip-path: inset(50%) }

  .play { grid-template: "briefing" "goals" "field" "dashboard" / minmax(0, 1fr) }
  .play .briefing h2 { font-size: 1.2rem }
  .play .briefing p { font-size: .85rem; line-height: 1.35 }
  .play .goals { flex-flow: row wrap; justify-content: space-between; font-size: 12px }
  .play .radio { gap: 8px; padding: 10px 10px 14px }
  .play .radio::before, .play .radio::after { content: none }
  .play .display { gap: 4px; padding-block: 6px; font-size: 12px }
  .play .chatter { height: 3lh }
  .play .keypad { grid-template-rows: repeat(3, 42px); gap: 6px }

  .workshop {
    grid-template:
      "intro history" "particulars particulars" "grounds grounds" "field field" "garage garage" "report report"
      / minmax(0, 1fr) auto;
    gap: 8px;
  }

  .workshop .intro h2 { font-size: 1.2rem }
  .workshop .intro p { font-size: .8rem; line-height: 1.3 }
  .workshop .history { gap: 4px }
  .workshop .history button { padding-inline: 8px }
  .workshop :is(.particulars, .grounds, .garage) { padding: 7px 8px; border-radius: 14px }
}

/* Pinned. A swipe that scrolls the rest never lands on the map, so it can't give an order or paint. */
@media (orientation: landscape) and (560px <= width <= 860px), (width > 860px) and (height <= 560px) {
  .page {
    --side: clamp(290px, 38vw, 380px);
    --map-margin: 8px;
    --map-height: calc(100dvh - 2 * var(--map-margin));
    max-width: var(--side);
    margin-right: 0;
    padding-left: 0;
  }

  .page > header { flex-wrap: nowrap; gap: 0 }
  .page > header h1 { font-size: .9rem }

  main { padding-top: 6px }
  main > .field { display: grid; align-items: center }

  main > .field, .waiting {
    position: fixed;
    inset: var(--map-margin) calc(var(--side) + var(--gutter)) var(--map-margin) var(--gutter);
    height: auto;
  }

  /* The radio comes first, so that no title can push its arrows out of sight. */
  .play { grid-template: "." "briefing" "goals" / minmax(0, 1fr) }
  .play .dashboard { display: contents }

  .workshop {
    grid-template:
      "intro history" "particulars particulars" "grounds grounds" "garage garage" "report report"
      / minmax(0, 1fr) auto;
  }
}
