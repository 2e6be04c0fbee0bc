@import "stet/look";

/* Engineer's blue, on the cool gray of ground steel. */
@palette { color: #1f54b5; gray: cool }

:root { --radius: 6px }

/* The frame */
.me { display: flex; align-items: center; gap: .5rem; color: inherit; text-decoration: none; line-height: 1.2 }
.me small { display: block; color: var(--muted-foreground) }
.lobby { max-width: 28rem; padding-top: 10vh }
.wordmark { display: flex; align-items: center; justify-content: center; gap: .5rem; font-size: 1.5rem; font-weight: 650 }
.wordmark svg { width: 2rem; height: 2rem; color: var(--primary-text) }

/* Forms */
.field { display: grid; gap: .25rem; align-content: start }
.pair { display: grid; grid-template-columns: repeat(auto-fit, minmax(11rem, 1fr)); gap: 1rem }
.outcome { display: grid; align-self: end; line-height: 1.25; font-variant-numeric: tabular-nums }
.short-form { max-width: 28rem }
.figure-and-note { display: grid; grid-template-columns: 8.5rem minmax(0, 1fr); gap: .75rem }

/* Cutters */
.cards { display: grid; grid-template-columns: repeat(auto-fill, minmax(min(21rem, 100%), 1fr)); gap: 1rem; align-items: start }
.cutter-card h3 { margin: 0; font-size: 1.15rem }
.cards:empty { display: none }
.where { display: inline-flex; align-items: center; gap: .5rem }
.gauge { display: inline-flex; align-items: center; gap: .75rem }
.thickness { min-width: 5.25rem }
.meter { display: inline-flex; width: 6rem; height: .5rem; border-radius: 2px; overflow: hidden; background: var(--border) }
.meter > span { background: var(--primary) }
.meter.low > span { background: var(--warning-mark) }
.headline .figure { color: var(--primary-text) }

/* Signing in */
.sign-in { width: 100%; max-width: 24rem; margin-inline: auto }
.signed-out { visibility: hidden }
.sign-in-again { width: 26rem; border: 0; background: none; box-shadow: none }
.sign-in-again[open] { display: grid; gap: 1rem }
.sign-in-again > .row { order: -1 }
.sign-in-again::backdrop { background: var(--background) }
fieldset[name=code] { display: contents }
