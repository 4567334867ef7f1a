@import "stet/look";

@palette { color: #1560a8; gray: cool }

.brand svg { color: #d52b1e }
.account { display: flex; align-items: center; gap: 0.4rem; color: inherit; text-decoration: none }
.account span { max-width: 9rem; overflow: hidden; text-overflow: ellipsis; white-space: nowrap }
footer > .apart { margin-inline-end: auto }

.sign-in { width: 100%; max-width: 24rem; margin-inline: auto }
.signed-out { visibility: hidden }
.sign-in-again { width: 26rem; border: 0; background: none; box-shadow: none }
.sign-in-again[open] { display: grid; gap: 1rem }
.sign-in-again > .row { order: -1 }
.sign-in-again::backdrop { background: var(--background) }
fieldset[name=code] { display: contents }
