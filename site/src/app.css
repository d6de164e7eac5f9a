.page {
  /* The map is as wide as it can be while its whole height fits in the window. */
  --map-width: max(520px, (100dvh - 205px) * 1.3);
  --map-height: calc(var(--map-width) / 1.25);
  max-width: calc(var(--map-width) + 424px);
  margin: auto;
  background: none;
  padding: 0 20px 12px;
}

header { display: flex; flex-wrap: wrap; align-items: center; gap: 4px; padding: 10px 0; border-bottom: 1px solid #ffffff1c }
h1 { margin: 0 auto 0 0; font-size: 1.3rem; white-space: nowrap }
h1 em { color: var(--amber) }

main {
  display: grid;
  grid-template: "briefing goals" auto "field dashboard" auto / minmax(0, 1fr) 360px;
  gap: 10px 24px;
  padding-top: 10px;
}

.surveying { display: flex; align-items: center; justify-content: center; gap: 10px; height: 60dvh }

.briefing { grid-area: briefing; min-height: 76px }
.briefing h2 { display: inline; margin-right: 12px; font-size: 1.5rem; overflow-wrap: anywhere }
.briefing :global(.copy) { margin-left: 14px }
.briefing p { margin-top: 2px; color: var(--faded) }
.field { grid-area: field }
.dashboard { grid-area: dashboard; display: grid; align-content: start; gap: 14px }

@media (max-width: 860px) {
  .page { --map-height: 480px; max-width: 620px; padding-inline: 10px }
  header { padding: 4px 0 }
  header button { padding-inline: 10px }
  h1 { font-size: 1.05rem }

  /* The header's buttons keep their words for a screen reader. */
  .caption { position: absolute; width: 1px; overflow: hidden; clip-path: inset(50%) }

  main { grid-template: "briefing" "goals" "field" "dashboard" / minmax(0, 1fr) }
  .briefing h2 { font-size: 1.2rem }
  .briefing p { font-size: .85rem; line-height: 1.35 }
}
