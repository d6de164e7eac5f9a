.page {
  /* The map is as wide as it can be while its whole height fits in the window. */
  --map-width: max(520px, (100dvh - 205px) * 1.3);
  --map-height: calc(var(--map-width) / 1.25);
  max-width: calc(var(--map-width) + 424px);
  margin: auto;
  background: none;
  padding: 0 20px 12px;
}

header { display: flex; flex-wrap: wrap; align-items: center; gap: 4px; padding: 10px 0; border-bottom: 1px solid #ffffff1c }
h1 { margin: 0 auto 0 0; font-size: 1.3rem; white-space: nowrap }
h1 em { color: var(--amber) }

main {
  display: grid;
  grid-template: "briefing goals" auto "field dashboard" auto / minmax(0, 1fr) 360px;
  gap: 10px 24px;
  padding-top: 10px;
}

.surveying { display: flex; align-items: center; justify-content: center; gap: 10px; height: 60dvh }

.briefing { grid-area: briefing; min-height: 76px }
.briefing h2 { display: inline; margin-right: 12px; font-size: 1.5rem; overflow-wrap: anywhere }
.briefing :global(.copy) { margin-left: 14px }
.briefing p { margin-top: 2px; color: var(--faded) }
.field { grid-area: field }
.dashboard { grid-area: dashboard; display: grid; align-content: start; gap: 14px }

@media (max-width: 860px), (max-height: 560px) {
  .page { --map-height: 480px; max-width: 620px; padding-inline: 10px }
  header { padding: 4px 0 }
  header button { padding-inline: 10px }
  h1 { font-size: 1.05rem }

  /* The header's buttons keep their words for a screen reader. */
  .caption { position: absolute; width: 1px; overflow: hidden; clip-path: inset(50%) }

  main { grid-template: "briefing" "goals" "field" "dashboard" / minmax(0, 1fr) }
  .briefing h2 { font-size: 1.2rem }
  .briefing p { font-size: .85rem; line-height: 1.35 }
}

/* In a sideways window, the map gives way to a briefing that runs long. The spacer makes the first
   two rows end at the window's foot, so 100cqh is the height that the briefing leaves. The map may
   also use the page's padding. The workshop's heading has a fixed height, which the 151px allows for. */
@media (orientation: landscape) and (width > 860px) and (height > 560px) {
  .page { --map-height: min(var(--map-width) / 1.25, 100dvh - 151px, 100cqh + 10px) }
  main { grid-template: "briefing goals" minmax(min-content, 0) "field dashboard" auto ". dashboard" 1fr / minmax(0, 1fr) 360px; row-gap: 0 }
  main::before { content: ""; grid-area: 1 / 1 / 3; height: calc(100dvh - 75px) }
  .field, .dashboard { margin-top: 10px }
  .field { container-type: size }

  /* Any higher, and it would push the radio's arrows out of sight. */
  .briefing { max-height: calc(100dvh - 405px); overflow-y: auto }
}

/* In a small one, the map stays on the left, and all else scrolls beside it. */
@media (orientation: landscape) and (560px <= width <= 860px), (width > 860px) and (height <= 560px) {
  .page {
    --side: clamp(290px, 38vw, 380px);
    --map-place: 8px calc(var(--side) + 10px) 8px 10px;
    --map-height: calc(100dvh - 16px);
    max-width: var(--side);
    margin-right: 0;
    padding-inline: 0 10px;
  }

  header { flex-wrap: nowrap; gap: 0 }
  h1 { font-size: .9rem }

  /* The radio comes first, so that no title can push its arrows out of sight. */
  main { grid-template: "." "briefing" "goals" / minmax(0, 1fr); padding-top: 6px }
  .dashboard { display: contents }
  .field, .surveying { position: fixed; inset: var(--map-place); height: auto }
  .field { display: grid; align-items: center }
}
