@import "stet/look";

@palette { color: #1560a8; gray: cool }

.brand svg { color: white; background: #d52b1e }
.account { display: flex; align-items: center; gap: 0.4rem; color: inherit; text-decoration: none }
.account span { max-width: 9rem; overflow: hidden; text-overflow: ellipsis; white-space: nowrap }
footer > .apart { margin-inline-end: auto }
.clock { display: flex; align-items: center; gap: 0.4rem; font-size: 1.25rem; font-weight: 600; font-variant-numeric: tabular-nums }
.not-updated { position: sticky; top: 3.75rem; z-index: 5; max-width: none; font-weight: 650 } /* It stays under the page's header. */

/* One field, with its button beside it and any notice below. */
.inline-form { display: grid; grid-template-columns: minmax(0, 1fr) auto; align-items: start; gap: 0.5rem }
.inline-form > * { margin: 0 }
.inline-form > button { margin-top: 1.625rem }
.inline-form > button ~ * { grid-column: 1 / -1 }

.map-frame { overflow: hidden; border-radius: calc(var(--radius) * 1.5) }
.map-frame .zoomable-buttons { inset: 0.5rem 0.5rem auto auto } /* The villages are along the bottom. */
.opening form { max-width: 22rem }
.pair { display: grid; grid-template-columns: 1fr 1fr; gap: 1rem; align-items: start }
.areas { display: grid; grid-template-columns: repeat(auto-fill, minmax(14rem, 1fr)); align-content: start; gap: 0.5rem }
.areas > li { padding: 0.5rem 0.75rem; border: 1px solid var(--border); border-radius: var(--radius) }
.people > li { flex-wrap: wrap; align-items: center; gap: 0.5rem 0.75rem }
.unstaffed { max-width: none; margin-block: 1rem }
.people > li > .lift-picker { flex: 1 0 100%; padding-inline-start: 2.75rem }
.buses td.departure-times { flex: 1 0 100%; white-space: normal } /* On a card, they get a line of their own. */
.long-wait { font-weight: 650; color: var(--warning) }
.reason, del { color: var(--muted-foreground) }
.ability { display: grid; gap: 0.35rem; font-weight: 500 }
.ability > .segmented { display: flex }
.ability button { flex: 1; min-height: 2.25rem; white-space: nowrap }
.bus-switch { min-height: 2.25rem; align-items: center }
.dot { width: 0.65rem; height: 0.65rem; border-radius: 50%; background: var(--kind) }

/* How near a last departure is, wherever one is shown. */
.is-fine { --urgency: var(--success); --urgency-soft: var(--card) }
.is-soon { --urgency: var(--warning); --urgency-soft: var(--warning-soft) }
.is-urgent { --urgency: var(--destructive); --urgency-soft: var(--destructive-soft) }
.is-cut_off { --urgency: var(--muted-foreground); --urgency-soft: var(--secondary) }

/* Runs have the colors of their signposts. */
.kind-blue_run { --kind: light-dark(#1668dc, #5aa2ff) }
.kind-red_run { --kind: light-dark(#d52b1e, #ff6b5e) }
.kind-black_run { --kind: light-dark(#14181f, #c3c9d4) }
.kind-bus { --kind: light-dark(#7a3fb8, #c9a2f5) }
.kind-mark { display: inline-grid; flex: none; place-items: center; width: 1.75rem; height: 1.75rem; border-radius: 0.4rem; color: var(--background); background: var(--kind, var(--muted-foreground)) }
.kind-mark.run { border-radius: 50% }
.named { display: inline-flex; align-items: center; gap: 0.6rem; font-weight: 550 }

.sign-in { width: 100%; max-width: 24rem; margin-inline: auto }
.signed-out { visibility: hidden }
.sign-in-again { width: 26rem; border: 0; background: none; box-shadow: none }
.sign-in-again[open] { display: grid; gap: 1rem }
.sign-in-again > .row { order: -1 }
.sign-in-again::backdrop { background: var(--background) }
fieldset[name=code] { display: contents }
