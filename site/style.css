@import "stet/look";

/* Engineer's blue, on the cool gray of ground steel. */
@palette { color: #1f54b5; gray: cool }

:root { --radius: 6px; --blued-steel: linear-gradient(115deg, #12294f, #1b4595) }

/* The frame */
.flow section { border-color: var(--border); border-top-width: 1px }
.me { display: flex; align-items: center; gap: .5rem; color: inherit; text-decoration: none; line-height: 1.2 }
.me > .wide-only { max-width: 13rem; overflow: hidden; text-overflow: ellipsis } /* The bar can't grow. */
.me small { display: block; color: var(--muted-foreground) }
.lobby { max-width: 28rem; padding-top: 10vh }
.masthead { display: grid; justify-items: center; gap: .25rem; margin-bottom: 1.5rem; text-align: center }
.masthead svg { width: 3.5rem; height: 3.5rem; padding: .6rem; border-radius: 14px; color: #fff; background: var(--blued-steel) }
.masthead strong { font-size: 1.75rem; letter-spacing: -.02em }
.masthead p { margin: 0; color: var(--muted-foreground) }
.lobby h1 { font-size: 1.25rem }
.centered { text-align: center }
.refusal { align-items: center; justify-items: center; padding: 15vh 1rem; text-align: center }

/* A number, a type or a name may be one long word. It wraps, since types often differ only at the end. */
hgroup, summary, dialog h2, [popover], [role=option], .toast, .where small, .cutter-number, .type-name { overflow-wrap: anywhere }
td:is(.cutter-number, .type-name), td .where small, [role=option] { white-space: normal }
@media (48rem < width) {
  /* Only the type gives way to the other columns, so a short number or name stays on one line. */
  td.cutter-number a, td .where small { display: block; width: max-content; max-width: min(11vw, 9rem) }
  td.type-name { min-width: 4.5rem }
}

/* Forms */
.field { display: grid; gap: .25rem; align-content: start }
.pair { display: grid; grid-template-columns: repeat(auto-fit, minmax(11rem, 1fr)); gap: 1rem }
.short-form { max-width: 28rem }

/* A figure, something beside it and then the buttons, which go on a line of their own on a phone. */
.inline-form { display: flex; flex-flow: row wrap; align-items: end; gap: .75rem 1rem; margin: 0; max-width: none }
.inline-form > .field { display: contents }
.inline-form > :first-child > label { flex: 0 0 8rem }
.inline-form > :nth-child(2) > label, .outcome { flex: 1 1 9rem }
.inline-form > .row { --gap: .75rem; margin: 0 }
.inline-form :is(.field-error, .form-error) { order: 1; flex-basis: 100%; margin: 0 }
.outcome { display: grid; line-height: 1.25; font-variant-numeric: tabular-nums }

/* The panel of figures at the top of a screen */
.totals {
  display: flex;
  flex-wrap: wrap;
  align-items: center;
  gap: 1rem 0;
  padding: 1.5rem 0;
  border-radius: calc(var(--radius) * 2);
  color: #fff;
  background: repeating-linear-gradient(115deg, #ffffff08 0 1px, #0000 1px 7px), var(--blued-steel);
  print-color-adjust: exact;
}
.totals > div { display: grid; flex: 1; min-width: max-content; padding-inline: 1.5rem }
.totals .headline { flex-grow: 2.4 }
.totals > div + div { border-inline-start: 1px solid #ffffff30 }
.totals :is(dt, dd) { margin: 0; color: #cddbf5 }
.totals .figure { color: #fff; font-size: 1.75rem; font-weight: 650; line-height: 1.25; font-variant-numeric: tabular-nums }
.totals .headline .figure { font-size: 3rem; line-height: 1.1; letter-spacing: -.02em }
@media (width < 48rem) {
  .totals { align-items: end; padding: 1rem 1rem 1rem 0; font-size: .85rem }
  .totals > div { flex: 1 1 min-content; min-width: auto; padding-inline: 1rem 0 }
  .totals > div + div { border: 0 }
  .totals .headline { flex-basis: 100%; overflow-wrap: anywhere }
  .totals .figure { font-size: 1.25rem }
}

/* Cutters */
.cards { display: grid; gap: .75rem }
.cards:empty { display: none }
.cutter-card { display: grid; grid-template-columns: minmax(0, 1fr) minmax(0, 1.9fr); align-items: center; gap: 1rem 2rem }
.cutter-card > * { margin: 0 }
.cutter-card h3 { margin: 0; font-size: 1.2rem }
.cutter-card :is(.edge, .advice) { margin: .5rem 0 0; overflow-wrap: anywhere }
.cutter-card details { border: 0 }
.edge-card { grid-template-columns: minmax(0, 1fr) auto }
@media (width < 60rem) { .cutter-card { grid-template-columns: minmax(0, 1fr) } }
.outlook, .where { flex-wrap: wrap }
.outlook, .where { display: inline-flex; align-items: center; gap: .5rem }
.gauge { display: inline-flex; align-items: center; gap: .75rem }
.thickness { min-width: 5.25rem }
.meter { display: inline-flex; width: 6rem; height: .5rem; border-radius: 2px; overflow: hidden; background: var(--border) }
.meter > span { background: var(--chart-1) }
.meter.low > span { background: var(--warning-mark) }
tbody .row-link { font-weight: 600 }
.log p { flex: 1 1 16rem; overflow-wrap: anywhere }
.log li { flex-wrap: wrap; row-gap: 0 }
.jobs { display: grid; margin: 0; padding: 0; list-style: none }
.jobs li { display: flex; align-items: center; gap: .25rem; margin: 0 }
.jobs button { flex: none }
.job { min-width: 0; overflow-wrap: anywhere }

/* On a phone, a job's buttons are large enough for a thumb. */
@media (width < 48rem) {
  .jobs button { min-width: 2.75rem; min-height: 2.75rem; margin-inline-start: auto }
  .hand-in > .row { flex-basis: 100% }
  .hand-in > .row > button, .edge-card > button { flex: 1 1 auto; min-height: 2.75rem }
}

/* The steps of an estimate hang from a line, and the last is the answer. */
.working { display: grid; margin: 1.25rem 0 1rem; padding: 0; list-style: none }
.working li { position: relative; display: grid; margin: 0 0 0 .35rem; padding: 0 0 1rem 1.25rem; border-inline-start: 2px solid var(--border) }
.working li::before { content: ""; position: absolute; inset: 0 auto auto -7px; width: 12px; height: 12px; border: 2px solid var(--chart-1); border-radius: 50%; background: var(--background) }
.working li:last-child { padding-bottom: 0; border-color: transparent }
.working li:last-child::before { background: var(--chart-1) }
.working strong { margin-top: -.35rem; font-size: 1.1rem }
.working small { color: var(--muted-foreground) }

/* Charts */
.plot { display: grid; gap: .75rem; direction: ltr }
.plot svg { width: calc(100% - 3.75rem); height: var(--plot-height, 15rem); margin: 0 1rem 1rem 2.75rem; overflow: visible }
.plot text { font-size: .8rem; fill: var(--muted-foreground) }
.plot .grid { stroke: var(--border) }
.plot .y-tick { text-anchor: end; dominant-baseline: middle }
.plot .x-tick { text-anchor: middle }
.plot .x-title { justify-self: center }
.plot .too-thin { fill: var(--destructive); opacity: .1 }
.plot line.minimum { stroke: var(--destructive) }
.plot text.minimum { fill: var(--destructive); stroke: var(--background); stroke-width: 4; paint-order: stroke }
.plot .trace { stroke: var(--chart-1); stroke-width: 2 }
.plot .trace.expected { stroke-width: 1; stroke-dasharray: 4 4 }
.plot .dot { fill: var(--chart-1) }
.plot .dot.hollow { fill: var(--background); stroke: var(--chart-1); stroke-width: 1.5 }
.plot .dot.counted { fill-opacity: .7 }
.plot .dot.damaged { fill: var(--card); stroke: var(--destructive); stroke-width: 1.5 }
.plot .band { stroke: var(--warning-mark); stroke-width: 5; stroke-linecap: round; pointer-events: none }
.plot .band-middle { fill: var(--warning-mark); transform: translate(-12px, -2.5px); pointer-events: none }
.legend { display: flex; flex-wrap: wrap; justify-content: center; gap: .25rem 1.25rem; padding: 0; list-style: none; font-size: .85rem; color: var(--muted-foreground) }
.legend li { display: flex; align-items: center; gap: .4rem; margin: 0 }
.key { width: 10px; height: 10px; border: 1.5px solid var(--chart-1); border-radius: 50%; background: var(--chart-1) }
.key.hollow { background: none }
.key.damaged { border-color: var(--destructive); background: none }
.key.band { width: 20px; height: 5px; border: 0; border-radius: 3px; background: var(--warning-mark) }

/* The wear screen has its types down the side, or along the top on a phone. */
.wear { --plot-height: 18rem; display: grid; grid-template-columns: 15rem minmax(0, 1fr); gap: 1.5rem; align-items: start }
.wear nav { display: flex; flex-direction: column; gap: .25rem }
.wear nav a { display: grid; justify-items: start; gap: .35rem; padding: .75rem; border-radius: var(--radius); color: inherit; font-weight: 600; text-decoration: none; overflow-wrap: anywhere }
.wear nav a:hover { background: var(--secondary) }
.wear nav a[aria-current] { background: var(--selected); box-shadow: inset 3px 0 var(--primary) }
.wear .answer { color: var(--foreground); font-size: 1.1rem }
@media (width < 48rem) {
  .wear { grid-template-columns: minmax(0, 1fr) }
  .wear nav { flex-direction: row; overflow-x: auto }
  .wear nav a { flex: none }
}

/* A tablet by a machine has no room for these, and still needs every figure and button. */
@media (40rem <= width < 66rem) {
  .me > .wide-only, .shell > header nav svg { display: none }
  .totals > div { padding-inline: 1rem }
  .brand { white-space: nowrap }
}

/* Up to 48rem a table's rows are cards instead, and a cell's padding holds its label. */
@media (48rem < width < 66rem) {
  td .meter { display: none }
  .runs td.wrap { min-width: 0 }
  .runs .ground { display: inline-grid; justify-items: end }
  td .where .badge, table:has(.cutter-number) th button { white-space: normal; text-align: inherit }
  td .where { flex-direction: column; align-items: start; gap: 0 }
  .shell table :is(th, td):not(:first-child, :last-child) { padding-inline: .4rem }
}

/* People */
.people { --column-width: 20rem }
.people li { flex-wrap: wrap; align-items: center; gap: .5rem }
.people li > div { flex: 1 1 12rem }

/* Signing in */
.sign-in { width: 100%; max-width: 28rem; margin-inline: auto }
.signed-out { visibility: hidden }
.sign-in-again { width: 26rem; border: 0; background: none; box-shadow: none }
.sign-in-again[open] { display: grid; gap: 1rem }
.sign-in-again > .row { order: -1 }
.sign-in-again::backdrop { background: var(--background) }
