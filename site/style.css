@import "stet/look";
@palette { color: #f0b93a; gray: cool }

:root { --font-size: 14px; --font-heading: "Iowan Old Style", Palatino, Georgia, serif; --gold: #ffd45e; --open: #7fe3b0; --blocked: #ff8a8f; }
html, body { margin: 0; height: 100%; overflow: hidden; background: #10241f; }
canvas { position: fixed; inset: 0; width: 100%; height: 100%; max-width: none; touch-action: none; cursor: crosshair; }
/* The middle row is for the forecast. It ends where a blockage's note would begin, or begins there. */
main { position: fixed; inset: 0; display: grid; grid-template: auto minmax(0, 1fr) minmax(calc(100% - var(--note-top)), auto) / minmax(0, 1fr); }
main:has(> .under-note) { grid-template-rows: var(--note-top) minmax(0, 1fr) auto; }
main { color: #f3f6f2; font-variant-numeric: tabular-nums; }
main p { margin: 0; }

/* The bars let the pointer through to the river, and only their panels catch it. */
main > header, main > footer { position: relative; display: flex; gap: 0.6rem; padding: 0.6rem; pointer-events: none; }
main > header { grid-row: 1; align-self: start; justify-content: space-between; align-items: stretch; }
main > footer { grid-row: 3; align-self: end; flex-direction: column; align-items: center; gap: 0.3rem; }
.panel { padding: 0.45rem 0.85rem; border-radius: 0.75rem; background: rgb(10 24 26 / 0.84); box-shadow: 0 2px 12px rgb(0 0 0 / 0.3); pointer-events: auto; }
.apology { position: fixed; top: 45%; left: 50%; translate: -50%; }

h1 { margin: 0; font-size: 1.25rem; font-weight: 600; line-height: 1.3; white-space: nowrap; }

.controls { display: flex; flex-wrap: wrap; justify-content: center; gap: 0.4rem; }
.bar { display: flex; align-items: center; gap: 0.15rem; padding: 0.3rem; }
.bar button[aria-pressed=true] { background: var(--gold); color: #231a02; }
.bar button.icon:not(:disabled, [aria-pressed=true]) { color: inherit; }
.height { display: flex; align-items: center; gap: 0.4rem; padding-inline: 0.5rem; font-size: 0.8rem; font-weight: 400; }
.height input { width: 5rem; min-width: 0; }
.height span { width: 3.1rem; white-space: nowrap; }
.toasts { --toasts-inset: auto 1rem 5rem auto; }

.reach { display: grid; grid-template-columns: auto 1fr; align-items: center; gap: 0.1rem 0.8rem; }
.reach select { width: 8.5rem; min-height: 0; height: 1.8rem; padding-block: 0; font-size: 0.85rem; }
.brief { grid-column: span 2; font-size: 0.8rem; opacity: 0.8; }

.seasons { align-items: stretch; }
.season { position: relative; display: grid; gap: 0; align-content: center; justify-content: center; width: 6.2rem; height: auto; padding: 0.2rem 0.3rem 0.35rem; overflow: hidden; line-height: 1.25; opacity: 0.75; }
.season[aria-current=true] { background: rgb(255 255 255 / 0.12); opacity: 1; }
.season span { display: flex; align-items: center; gap: 0.3rem; }
.season small { font-size: 0.72rem; font-weight: 400; }
.season i { position: absolute; inset: auto auto 0 0; height: 3px; background: var(--gold); }
.passed { color: var(--open); }
.failed { color: var(--blocked); }
.untried { opacity: 0.45; }

.findings { display: grid; grid-template-columns: minmax(9rem, 16rem) auto; align-content: center; column-gap: 1rem; white-space: nowrap; }
.verdict { font-weight: 650; color: var(--open); }
.verdict.blocked { color: var(--blocked); }
.verdict.unsurveyed { color: inherit; }
.tally { grid-row: 2; font-size: 0.8rem; line-height: 1.2; white-space: normal; opacity: 0.8; }
.home { grid-row: span 2; display: grid; justify-items: center; align-content: center; font-size: 0.75rem; line-height: 1.15; }
.home strong { font-size: 1.5rem; color: var(--gold); }
.readings { display: flex; justify-content: space-between; width: min(100%, 46rem); font-size: 0.78rem; text-shadow: 0 1px 3px black; }
.probe { color: var(--gold); }
.ledger { opacity: 0.8; }

/* note_layout.stet decides --note-top, --note-width and --note-height. The note's text has to fit them. */
.note { position: fixed; top: var(--note-top); left: var(--thread); display: grid; width: max-content; max-width: var(--note-width); padding: 0.3rem 0.7rem; border-top: 3px solid #f93a5c; border-radius: 0.5rem; background: rgb(30 10 14 / 0.82); font-size: 0.8rem; line-height: 1.35; pointer-events: none; transition: left 0.3s, top 0.3s, translate 0.3s; }
/* A centered note is kept inside the window. The others hang only on a side that has room. */
.note.centered { --margin: calc(var(--note-width) / 2 + 0.25rem); left: clamp(var(--margin), var(--thread), 100vw - var(--margin)); translate: -50%; }
.note.upstream { translate: var(--arm); border-top-left-radius: 0; }
.note.downstream { translate: calc(-100% - var(--arm)); border-top-right-radius: 0; }
.note::before { content: ""; position: absolute; top: -3px; right: 100%; width: calc(var(--arm) + 1px); height: 3px; }
.note.upstream::before { background: #f93a5c; }
.note.downstream::before { right: auto; left: 100%; background: #f93a5c; }
.note strong { font-size: 0.9rem; }
.note em { font-style: normal; color: var(--gold); }
.thread { position: fixed; width: 2px; translate: -50%; background: linear-gradient(transparent 1.1rem, #f93a5c 1.1rem); pointer-events: none; transition: left 0.3s, top 0.3s, height 0.3s; }

/* `--above` leaves room for the note. */
.forecast { --above: 0px; position: relative; grid-row: 2; place-self: start end; display: grid; grid-template: auto auto 1fr / minmax(0, 1fr); gap: 0.2rem 0.6rem; max-height: calc(100% - var(--above)); overflow: auto; margin: var(--above) 0.35rem 0; background: rgb(10 24 26 / 0.95); font-size: 0.78rem; line-height: 1.25; }
.forecast.under-note { --above: var(--note-height); }
.forecast h2 { margin: 0; font-size: 0.9rem; line-height: 1.1; }
.forecast [role=tablist] { display: grid; grid-template-columns: repeat(auto-fit, minmax(3.4rem, 1fr)); gap: 0.1rem; margin: 0; overflow: visible; border: 0; box-shadow: none; }
.forecast [role=tab] { display: grid; gap: 0; align-content: start; justify-items: center; justify-content: center; height: auto; min-height: 0; margin: 0; padding: 0.15rem; border: 0; border-radius: 0.4rem; color: inherit; font-size: 0.75rem; font-weight: 400; line-height: 1.2; white-space: normal; }
.forecast [role=tab][aria-selected=true] { background: rgb(255 255 255 / 0.16); }
.forecast [role=tab] .untried { color: var(--gold); opacity: 1; }
.forecast [role=tabpanel] { min-height: 3rem; margin: 0; padding: 0; overflow: auto; }
.forecast ::-webkit-scrollbar { width: 6px; }
.forecast ::-webkit-scrollbar-thumb { border-radius: 3px; background: rgb(255 255 255 / 0.5); }
.waypoints { display: flex; flex-direction: column; gap: 0.2rem; margin: 0; padding: 0 0 1px; list-style: none; }
.waypoints li { display: flex; align-items: start; gap: 0.3rem; margin: 0; padding-inline: 0.15rem; }
.waypoints .blockage { border-radius: 0.4rem; background: rgb(139 61 240 / 0.3); }
.waypoints b { font-weight: 600; white-space: nowrap; }
.waypoints em { font-style: normal; color: var(--gold); }
.unjudged { font-style: italic; }

/* The river's own marks are round, and gold or red. */
.numeral { flex: none; display: grid; place-items: center; min-width: 1.05rem; height: 1.05rem; border-radius: 2px; background: #dcefff; color: #0b2f52; font-size: 0.75rem; font-weight: 700; line-height: 1; }
.blockage .numeral { background: #7a24e8; color: white; box-shadow: inset 0 0 0 1px white; }
.flags { position: fixed; inset: 0; pointer-events: none; }
.flags i { position: absolute; transform-origin: 0 0; box-shadow: 0 0 0 1px #0b2f52, 0 0 0 2px #dcefff; }
.flags .blockage i { box-shadow: 0 0 0 1.5px #7a24e8, 0 0 0 2.5px white; }
.flags .numeral { position: absolute; z-index: 1; min-width: 18px; height: 18px; translate: -50% -50%; outline: 1px solid #0b2f52; }
.flags .blockage .numeral { min-width: 24px; height: 24px; font-size: 0.95rem; }

/* Along the bank, the waypoints run from left to right as the salmon do. The lowest strip needs every pixel, so it sits a hair closer to the note. */
.forecast.strip { --above: calc(var(--note-height) - 0.05rem); place-self: end stretch; grid-template: auto minmax(0, 1fr) / auto minmax(0, 1fr); margin-inline: 0.6rem; padding: 0.25rem 0.6rem; font-size: 0.72rem; line-height: 1.2; }
.strip [role=tablist] { grid-row: 2; grid-template-columns: repeat(4, auto); align-self: start; }
.strip [role=tab] { min-width: 4.8rem; padding-inline: 0.3rem; white-space: nowrap; }
.strip [role=tabpanel] { grid-area: 1 / 2 / 3; }
.strip .waypoints { flex-flow: row wrap; }
.strip .waypoints li { flex: 1 1 6.5em; max-width: 10em; }
/* At its narrowest a blockage takes five lines, which have to fit the lowest strip. */
.strip .waypoints .blockage { flex: 4 1 17.5em; max-width: 29em; line-height: 1.1; }

@media (min-width: 1500px) and (min-height: 860px) {
  .forecast.strip, .strip [role=tab] { font-size: 0.85rem; }
}

@media (max-width: 1200px) {
  .foresee span { display: none; }
}

@media (max-width: 1080px) {
  .bar button:is(.icon, .foresee) { width: 2rem; min-width: 0; padding: 0; }
  .reach { grid-template-columns: auto; }
  .brief { display: none; }
  h1 { font-size: 1rem; }
  .season { width: 5.4rem; }
  .findings { column-gap: 0.5rem; }
}

/* On a phone the bars fold into rows. */
@media (max-width: 800px) {
  main > header { display: grid; grid-template-columns: auto minmax(0, 1fr); gap: 0.3rem; padding: 0.35rem; }
  main > footer { padding: 0.35rem; }
  .panel:not(.bar) { padding: 0.3rem 0.55rem; }
  h1 { font-size: 0.9rem; }
  .findings { grid-template-columns: 1fr auto; }
  .verdict { font-size: 0.9rem; white-space: nowrap; }
  .tally { font-size: 0.68rem; line-height: 1.1; }
  .seasons { order: 1; grid-column: span 2; }
  .season { flex: 1; min-width: 0; min-height: 0; padding-block: 0.1rem 0.25rem; }
  .season span { gap: 0.2rem; }
  .season small { display: none; }
  .height { padding-inline: 0.35rem; }
  .height input { width: 3.4rem; }
  .controls { gap: 0.25rem; }
  .bar button { padding-inline: 0.45rem; }
  .readings { flex-direction: column; align-items: center; font-size: 0.7rem; }
}

/* A phone that's held sideways has room for just one thin row above the river, and one below. */
@media (max-height: 500px) and (orientation: landscape) {
  main > header { display: flex; gap: 0.3rem; padding: 0.25rem; }
  main > footer { gap: 0; padding: 0.15rem 0.35rem; }
  .panel:not(.bar) { padding: 0.15rem 0.55rem; }
  h1 { font-size: 0.8rem; line-height: 1; }
  .reach select { height: 1.3rem; min-height: 0; }
  .findings { flex: none; grid-template-columns: auto auto; }
  .verdict { line-height: 1.1; }
  .tally { width: 8rem; font-size: 0.68rem; line-height: 1.1; }
  .seasons { order: 0; flex: 0 1 22rem; min-width: 0; }
  .season { flex: 1; min-width: 0; padding-inline: 0; font-size: 0.8rem; }
  .controls { gap: 0.25rem; }
  .controls .bar { padding-block: 0.1rem; }
  .controls button { min-height: 0; height: 2rem; padding-inline: 0.3rem; font-size: 0.8rem; }
  .readings { flex-direction: row; font-size: 0.7rem; }
}

/* Either way up, a full-sized note would lie over the tools or the foot of the dam. */
@media (max-height: 500px), (max-width: 500px) {
  .note { padding-block: 0.1rem; font-size: 0.72rem; line-height: 1.2; }
  .note strong { font-size: inherit; }
}

/* The smallest phones have room for all of the buttons only if the tools go without their pictures. */
@media (max-width: 430px), (max-width: 760px) and (max-height: 500px) {
  .tools button { font-size: 0.8rem; }
  .tools svg { display: none; }
  .height input { width: 2.8rem; }
}
