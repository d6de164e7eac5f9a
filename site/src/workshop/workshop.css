main {
  display: grid;
  grid-template:
    "intro history" 76px
    "field particulars" auto
    "field grounds" auto
    "field garage" auto
    "field report" 1fr / minmax(0, 1fr) 360px;
  gap: 10px 24px;
  padding-top: 10px;
}

.intro { grid-area: intro }
.intro h2 { margin: 0 0 2px; font-size: 1.5rem }
.intro p { color: var(--faded) }
.history { grid-area: history; display: flex; gap: 8px; place-self: center end }
.field { grid-area: field }

.particulars, .grounds, .garage { position: relative; padding: 10px; border-radius: 18px; background: #120f2299; box-shadow: 0 0 0 1px #ffffff1c }
.particulars { grid-area: particulars; display: grid; grid-template-columns: minmax(0, 1fr) 66px 66px; gap: 8px }
.particulars label { gap: 2px; color: var(--faded); font-size: 13px }
.particulars :is(input, select) { width: 100%; min-width: 0 }
.grounds { grid-area: grounds }
.garage { grid-area: garage }
.report { grid-area: report }

@media (max-width: 860px), (max-height: 560px) {
  main {
    grid-template:
      "intro history" "particulars particulars" "grounds grounds" "field field" "garage garage" "report report"
      / minmax(0, 1fr) auto;
    gap: 8px;
  }

  .intro h2 { font-size: 1.2rem }
  .intro p { font-size: .8rem; line-height: 1.3 }
  .history { gap: 4px }
  .history button { padding-inline: 8px }
  .particulars, .grounds, .garage { padding: 7px 8px; border-radius: 14px }
}

/* The map stays on the left, as in app.css, so a swipe that scrolls the tools never paints. */
@media (orientation: landscape) and (560px <= width <= 860px), (width > 860px) and (height <= 560px) {
  main {
    grid-template:
      "intro history" "particulars particulars" "grounds grounds" "garage garage" "report report"
      / minmax(0, 1fr) auto;
    padding-top: 6px;
  }

  .field { position: fixed; inset: var(--map-place); display: grid; align-items: center }
}
