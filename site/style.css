@import "stet/look";

/* ## Colors and type */

/* Blue-black ink on warm paper. */
@palette { color: #1f3f8f; gray: warm }

:root {
  --radius: 6px;
  --font-figures: ui-monospace, "SF Mono", Menlo, Consolas, "Liberation Mono", monospace;
  --spine: #e07b1a;
  --paper: light-dark(#fffcf2, #21201c);
  --ruling: light-dark(#c9dcec, #323e4b);
  --margin-line: light-dark(#ecb9b2, #59352f);
  --font-heading: "Iowan Old Style", "Palatino Linotype", Palatino, Charter, Georgia, serif;
}

h2 { font-family: var(--font-heading); font-size: 1.3rem }
.ink { font: 600 1.15rem var(--font-figures); color: var(--primary-text) }
del.ink { color: var(--foreground); font-weight: 400; text-decoration: line-through 1px var(--destructive) }
.signature { font: italic 1.75rem var(--font-heading); color: var(--primary-text); border-bottom: 1px solid var(--input) }
.closure { font-variant-numeric: tabular-nums; font-weight: 600 }

/* ## What people have typed */

/* A name, a title or a reason may have no spaces, so whatever holds one may break it anywhere. This
   is the only rule that says so. It isn't on the body, where it would split figures too. */
.words, .prose, .stop, .signature,
h1, dialog h2, dialog select, .account .wide-only,
.covers > li, td.wrap, .table-choices label > span:first-of-type,
.task, .points, .shared-heights > div, .history li, #ledger td:first-child { overflow-wrap: anywhere }

/* One letter with scores of marks on it can't wrap, and can be any width or height. So a title is
   cut off at its sides, and a trainee's words all round. */
h1, dialog h2, .covers > li, .shared-heights > div { min-width: 0; overflow-x: clip }
.words, .prose { min-width: 0; overflow: clip }
.prose { white-space: pre-line; max-width: 70ch }

/* A box of its own lets a name read in its own direction, as it does in a drawing. A stop is a
   point's name in a leg or a route. */
.words, .stop { display: inline-block; max-width: 100%; vertical-align: top }
svg text { unicode-bidi: plaintext }

/* A select would cut off the end of its choice, where a leg has its figures. */
dialog select { height: auto; padding-block: .4rem; white-space: normal }

/* ## Accounts and signing in */

.account { flex-wrap: nowrap }
.account .wide-only { max-width: 25vw; max-height: 2lh; overflow: clip; white-space: normal }
.short-form { max-width: 28rem }
.sign-in { width: 100%; max-width: 24rem; margin-inline: auto }
.signed-out { visibility: hidden }
.sign-in-again { width: 26rem; border: 0; background: none; box-shadow: none }
.sign-in-again[open] { display: grid; gap: 1rem }
.sign-in-again > .row { order: -1 }
.sign-in-again::backdrop { background: var(--background) }

/* ## Lists and tables */

/* Cards that each open something. The title's link covers the whole card. */
.covers { display: grid; grid-template-columns: repeat(auto-fill, minmax(min(19rem, 100%), 1fr)); gap: 1rem; padding: 0; list-style: none }
.covers > li { position: relative }
.covers > li:hover { box-shadow: 0 2px 10px #0002 }
.covers > li > :last-child { margin-top: auto }
.covers li > div > * { margin-block: 0 }
.covers h2 a { color: inherit; text-decoration: none }
.covers h2 a::after { content: ""; position: absolute; inset: 0 }

/* A field book has an orange spine, so that it can be found in long grass. */
.book-cover { border-inline-start: .75rem solid var(--spine) }
.book-cover progress { width: 100% }
.byline { gap: .25rem 1rem }
.byline > * { min-width: 0 }
.desk-counts { margin-bottom: 2rem }
.status-cell { display: inline-flex; flex-wrap: wrap; gap: 0 .5rem; align-items: center }

/* A table wraps its words to keep every column in view, and on a phone its rows become cards. */
:is(#books, #points, #comparison) :is(th, th *, td) { min-width: 0; white-space: normal }
:is(#books, #points, #comparison) td.wrap { min-width: 5rem }
@media (48rem < width <= 64rem) { :is(#books, #comparison) :is(th, td) { padding-inline: .45rem } }

/* A filter lists the loops by their titles. */
.table-choices { max-width: min(24rem, 100vw - 2rem) }
.table-choices label { height: auto }
.table-choices label > span:first-of-type { white-space: normal }

/* The books, or the trainees, that a warning about shared heights is for. */
.shared-heights ul { margin-block: .25rem 0 }
.shared-heights a svg { margin-inline-end: .3rem }

/* ## The loop editor */

.plan { max-width: 56rem }
.plan-heading { display: grid; grid-template-columns: 1fr 12rem 12rem; gap: 1rem }
.plan-point { flex: 1; padding-block: .4rem .6rem; display: grid; grid-template-columns: 13rem 8rem 1fr auto; gap: .75rem; align-items: start }
.plan-point > button { margin-top: 1.6rem }
@media (max-width: 44rem) {
  .plan-heading { grid-template-columns: 1fr 1fr }
  .plan-heading > :first-child { grid-column: span 2 }
  .plan-point { grid-template-columns: 1fr auto }
  .plan-point > :is(:nth-child(1), :nth-child(3)) { grid-column: span 2 }
  .plan-point > button { grid-area: 2 / 2 }
}

/* ## An open book */

/* It has its pages, and a margin beside them. */
.book { display: grid; grid-template-columns: minmax(0, 1fr) 21rem; gap: 2rem 2.5rem; align-items: start }
.pages, .book > aside { display: grid; grid-template-columns: minmax(0, 1fr); gap: 2rem }
.book section { display: grid; grid-template-columns: minmax(0, 1fr); gap: 1rem }
.book section > :not(dialog), .task > *, .history li > * { margin-block: 0 }
@media (max-width: 60rem) { .book { grid-template-columns: minmax(0, 1fr) } }
@media print { .screen-only, .task { display: none } }

/* The card for whatever someone has to do next. */
.task { border-top: 4px solid var(--spine) }
.task footer { justify-content: space-between; align-items: center }
.targets { display: flex; flex-wrap: wrap; gap: .5rem }
.targets label { flex: 1 1 8rem; padding: .7rem; border: 1px solid var(--input); border-radius: var(--radius) }
.targets label:has(:checked) { border-color: var(--primary-text); background: var(--selected) }
.targets small { flex-basis: 100% }
.sights { display: grid; grid-template-columns: 1fr 1fr; gap: 1rem }
@media (max-width: 30rem) { .sights { grid-template-columns: 1fr } }
.reading-field { font: 600 1.75rem var(--font-figures); height: 3.25rem; color: var(--primary-text) }

/* Where to find each point. */
.points { display: grid; grid-template-columns: fit-content(60%) 1fr; gap: .25rem .75rem }
.points dt { font-size: inherit; font-weight: 600; color: var(--foreground) }
.points dd { margin: 0; color: var(--muted-foreground) }

/* A line runs down the history, with a dot for each entry. */
.history { list-style: none; padding: 0; margin-inline-start: .3rem; border-inline-start: 1px solid var(--ruling); display: grid; grid-template-columns: minmax(0, 1fr); gap: .7rem }
.history li { position: relative; padding-inline-start: 1rem }
.history li::before { content: ""; position: absolute; inset-inline-start: -5px; top: .45em; width: 9px; height: 9px; border-radius: 50%; background: var(--ruling) }
.history .crossing_out::before { background: var(--destructive) }
.history .milestone::before { background: var(--primary-text) }
.history .milestone p { font-weight: 600 }
.history q { display: block; font-style: italic }

/* A long book's entries are laid out as they come into view. That cuts each off at its edge, so it
   has to make room for its dot. */
@media screen {
  .long .history li { content-visibility: auto; contain-intrinsic-height: auto 3rem; margin-inline-start: -5px; padding-inline-start: calc(1rem + 5px) }
  .long .history li::before { inset-inline-start: 0 }
}

/* The closing error is shown as the subtraction that it comes from. */
.verdict { --tone: var(--destructive); display: flex; flex-wrap: wrap; gap: 1rem 2rem; align-items: center; background: var(--destructive-soft); border: 0 }
.verdict.closes { --tone: var(--success); background: var(--success-soft) }
.verdict > div { flex: 1 1 14rem }
.verdict h3 { display: flex; gap: .4rem; align-items: center; color: var(--tone); font-size: 1.15rem }
.sum { flex: 1 1 16rem; display: grid; gap: .1rem }
.sum > div { display: flex; flex-wrap: wrap; align-items: baseline; gap: 0 1rem }
.sum dd { margin: 0 0 0 auto; font-family: var(--font-figures) }
.sum > :nth-child(2) dd::before { content: "− " }
.sum > :last-child { border-top: 1px solid var(--tone); margin-top: .3rem; padding-top: .3rem }
.sum > :last-child dd { font-size: 2rem; font-weight: 700; color: var(--tone); white-space: nowrap }

/* A leg's label, in the comparison and in the readings. */
.leg { display: flex; gap: .6rem; align-items: baseline; padding-block: .2rem }
.leg b { flex: none; min-width: 1.2em; color: var(--muted-foreground); font-weight: 400 }
.setup-count, .leg-allowance { display: block; color: var(--muted-foreground) }
.setup-count { margin-inline-start: 1.8rem }

/* ## The table of readings
   It's in five parts, and where two disagree, the later one wins. So a long, signed book on a phone
   has all five, with its columns from the last. */

/* 1. Every book. The paper is ruled in blue, with red columns. */
#ledger { --row-background: var(--paper); --grid-columns: 42% 29% 29%; margin: 0; padding: 0; border: 1px solid var(--ruling); border-radius: var(--radius) }
#ledger table { table-layout: fixed; width: 100% }
#ledger :is(th, td) { min-width: 0; padding-inline: .7rem; border-color: var(--ruling) }
#ledger :is(th, td):not(:first-child) { border-inline-start: 1px solid var(--margin-line) }
#ledger th:where(:first-child) { width: var(--setup-width, auto) }
#ledger td { vertical-align: bottom; padding-block: .5rem; white-space: normal }
#ledger tr:last-child td { border-bottom: 0 }
#ledger .leg-heading th { position: static; background: var(--muted); color: var(--foreground); font-size: inherit; font-weight: 600; text-align: start; white-space: normal }
#ledger .leg-heading div { display: flex; gap: .5rem; justify-content: space-between; align-items: center }
#ledger .leg-heading button { flex: none }
#ledger .leg-heading:has(.next) th { background: var(--selected) }
#ledger .crossed_out { --row-background: var(--destructive-soft) }
#ledger .why td { height: auto }
.readings { display: grid; grid-template-columns: minmax(0, 1fr); justify-items: end; gap: .15rem }
.crossed, .current { max-width: 100%; display: flex; flex-wrap: wrap; gap: 0 .6rem; justify-content: end; align-items: center }
.crossed small, .why small { color: var(--destructive); font-style: italic }
button.current { width: 100%; min-height: 1.75rem; color: var(--muted-foreground) }
button.current:hover { color: var(--primary-text) }

/* 2. A reduced book, which has rises and heights. Those are worked out and not read, so they aren't
   in ink. Their columns have room for the widest, which are −9999 and 16999.200. */
#ledger:where(.reduced) { --setup-width: 29%; --rise-width: 5.5rem; --height-width: 7.25rem; --grid-columns: var(--setup-width) repeat(2, minmax(0, 1fr)) var(--rise-width) var(--height-width) }
#ledger.reduced thead :is(th, th *) { white-space: normal }
#ledger th:where(:nth-child(4)) { width: var(--rise-width) }
#ledger th:where(:nth-child(5)) { width: var(--height-width) }
#ledger .start td { font-weight: 600 }
#ledger .level { text-align: end; white-space: nowrap }
#ledger .level span { font: 1rem var(--font-figures) }

/* 3. Rows as grids, for what a table's rows can't do. Parts 4 and 5 each turn this on, by making
   the table a container of this name. Any width will do. */
@container grid-rows (width > 0) {
  #ledger :is(table, thead, tbody) { display: block }
  #ledger tr { display: grid; grid-template-columns: var(--grid-columns) }
  #ledger tr > :is(th, td) { width: auto; height: auto; align-content: end }
  #ledger td { border-bottom: 0 }
  #ledger tbody tr + tr { border-top: 1px solid var(--ruling) }
  #ledger [colspan] { grid-column: 1 / -1 }
  #ledger .start > :first-child { grid-column: 1 / -2 }
}

/* 4. A long book on a screen. It has every line, but the browser lays each out as it comes into view. */
@media screen {
  .long #ledger { container: grid-rows / inline-size }
  .long #ledger th { min-height: 2rem; align-content: center }
  .long #ledger .setup { content-visibility: auto; contain-intrinsic-height: auto 3rem }
}

/* 5. A phone. */
@media (max-width: 40rem) {
  #ledger { --setup-width: 42% }
  #ledger :is(th, td) { padding-inline: .5rem }
  #ledger thead :is(th, th *) { white-space: normal }
  #ledger .setup td:first-child { font-size: .8rem; padding-inline-end: 0 }
  button.current { column-gap: .3rem }
  .leg { gap: .4rem }
  .leg b { min-width: 0 }
  .setup-count { margin-inline-start: .9rem }

  /* It has no room for a setup's points beside four figures, so they go on a line above. */
  #ledger.reduced { container: grid-rows / inline-size; --grid-columns: 25% 25% 19% 31% }
  #ledger.reduced tr > * { padding-block: .4rem; border-bottom: 0 }
  #ledger.reduced tr > :not(:first-child) { padding-inline: .3rem }
  #ledger.reduced :is(thead tr, .setup) > :first-child { grid-column: 1 / -1; padding-block: .25rem; border-bottom: 1px dotted var(--ruling) }
  #ledger.reduced tr:not(.start) > :nth-child(2) { border-inline-start: 0 }
  #ledger.reduced .leg-heading th { box-shadow: none }
  #ledger.reduced .level span { font-size: .875rem }
}
