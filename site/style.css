@import "stet/look";

/* Blue-black ink on warm paper. */
@palette { color: #1f3f8f; gray: warm }

:root {
  --radius: 6px;
  --spine: #e07b1a;
  --font-heading: "Iowan Old Style", "Palatino Linotype", Palatino, Charter, Georgia, serif;
}

.account { color: inherit; text-decoration: none; flex-wrap: nowrap }
.short-form { max-width: 28rem }

/* Cards that each open something. The title's link covers the whole card. */
.covers { display: grid; grid-template-columns: repeat(auto-fill, minmax(min(19rem, 100%), 1fr)); gap: 1rem; padding: 0; list-style: none }
.covers > li { position: relative; overflow-wrap: anywhere }
.covers > li:hover { border-color: var(--primary) }
.covers h2 a { color: inherit; text-decoration: none }
.covers h2 a::after { content: ""; position: absolute; inset: 0 }

/* A field book has an orange spine, so that it can be found in long grass. */
.book-cover { border-inline-start: .75rem solid var(--spine); justify-content: space-between }
.book-cover progress { width: 100% }
.closure { font-variant-numeric: tabular-nums; font-weight: 600 }
.status-cell { display: inline-flex; gap: .5rem; align-items: center }

/* What someone has typed, with its line breaks. */
.prose { white-space: pre-line; overflow-wrap: anywhere; max-width: 70ch }

.plan-heading { display: grid; grid-template-columns: 1fr 12rem 12rem; gap: 1rem }
.plan-point { flex: 1; display: grid; grid-template-columns: 9rem 9rem 1fr auto; gap: .75rem; align-items: start }
.plan-point > button { margin-top: 1.6rem }
@media (max-width: 44rem) {
  .plan-heading { grid-template-columns: 1fr 1fr }
  .plan-heading > :first-child { grid-column: span 2 }
  .plan-point { grid-template-columns: 1fr 1fr auto }
  .plan-point > :nth-child(3) { grid-area: 2 / 1 / auto / span 3 }
}

.sign-in { width: 100%; max-width: 24rem; margin-inline: auto }
.signed-out { visibility: hidden }
.sign-in-again { width: 26rem; border: 0; background: none; box-shadow: none }
.sign-in-again[open] { display: grid; gap: 1rem }
.sign-in-again > .row { order: -1 }
.sign-in-again::backdrop { background: var(--background) }
fieldset[name=code] { display: contents }
