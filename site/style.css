@import "stet/look";

/* Blue-black ink on warm paper. */
@palette { color: #1f3f8f; gray: warm }

:root {
  --radius: 6px;
  --font-heading: "Iowan Old Style", "Palatino Linotype", Palatino, Charter, Georgia, serif;
}

.account { color: inherit; text-decoration: none; flex-wrap: nowrap }
.short-form { max-width: 28rem }

/* Cards that each open something. The title's link covers the whole card. */
.covers { display: grid; grid-template-columns: repeat(auto-fill, minmax(min(19rem, 100%), 1fr)); gap: 1rem; padding: 0; list-style: none }
.covers > li { position: relative; overflow-wrap: anywhere }
.covers > li:hover { border-color: var(--primary) }
.covers h2 a { color: inherit; text-decoration: none }
.covers h2 a::after { content: ""; position: absolute; inset: 0 }

.sign-in { width: 100%; max-width: 24rem; margin-inline: auto }
.signed-out { visibility: hidden }
.sign-in-again { width: 26rem; border: 0; background: none; box-shadow: none }
.sign-in-again[open] { display: grid; gap: 1rem }
.sign-in-again > .row { order: -1 }
.sign-in-again::backdrop { background: var(--background) }
fieldset[name=code] { display: contents }
