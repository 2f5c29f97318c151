@import "stet/look";

/* Blue-black ink on warm paper. */
@palette { color: #1f3f8f; gray: warm }

:root {
  --radius: 6px;
  --font-figures: ui-monospace, "SF Mono", Menlo, Consolas, "Liberation Mono", monospace;
  --spine: #e07b1a;
  --paper: light-dark(#fffcf2, #21201c);
  --ruling: light-dark(#c9dcec, #323e4b);
  --margin-line: light-dark(#ecb9b2, #59352f);
  --font-heading: "Iowan Old Style", "Palatino Linotype", Palatino, Charter, Georgia, serif;
}

h2 { font-family: var(--font-heading); font-size: 1.3rem }

/* A title may have no spaces. One letter with scores of marks on it can't wrap even so. */
h1, dialog h2, .covers > li, .shared-heights > div { min-width: 0; overflow-wrap: anywhere; overflow-x: clip }

.account { flex-wrap: nowrap }
.account .wide-only { max-width: 25vw; max-height: 2lh; overflow: clip; white-space: normal; overflow-wrap: anywhere }
.short-form { max-width: 28rem }

/* Cards that each open something. The title's link covers the whole card. */
.covers { display: grid; grid-template-columns: repeat(auto-fill, minmax(min(19rem, 100%), 1fr)); gap: 1rem; padding: 0; list-style: none }
.covers > li > :last-child { margin-top: auto }
.covers > li { position: relative }
.covers > li:hover { box-shadow: 0 2px 10px #0002 }
.covers h2 a { color: inherit; text-decoration: none }
.covers h2 a::after { content: ""; position: absolute; inset: 0 }

/* A field book has an orange spine, so that it can be found in long grass. */
.book-cover { border-inline-start: .75rem solid var(--spine) }
.book-cover progress { width: 100% }
.closure { font-variant-numeric: tabular-nums; font-weight: 600 }
.byline { gap: .25rem 1rem }
.byline > * { min-width: 0 }
.desk-counts { margin-bottom: 2rem }
.status-cell { display: inline-flex; flex-wrap: wrap; gap: 0 .5rem; align-items: center }

/* A table wraps its words to keep every column in view, and on a phone its rows become cards. */
:is(#books, #points, #comparison) :is(th, th *, td) { min-width: 0; white-space: normal }
:is(#books, #points, #comparison) td.wrap { min-width: 5rem; overflow-wrap: anywhere }
@media (48rem < width <= 64rem) { :is(#books, #comparison) :is(th, td) { padding-inline: .45rem } }

/* A filter lists the loops by their titles. */
.table-choices { max-width: min(24rem, 100vw - 2rem) }
.table-choices label { height: auto }
.table-choices label > span:first-of-type { white-space: normal; overflow-wrap: anywhere }

/* A select would cut off the end of its choice, where a leg has its figures. */
dialog select { height: auto; padding-block: .4rem; white-space: normal; overflow-wrap: anywhere }

/* What someone has typed. One letter can be any width or height, so it's cut off at its box. */
.words, .prose { min-width: 0; overflow: clip; overflow-wrap: anywhere }
.words { display: inline-block; max-width: 100%; vertical-align: top }
.prose { white-space: pre-line; max-width: 70ch }

/* A point's name in a leg or a route, which reads in its own direction, as it does in a drawing. */
.stop { display: inline-block; max-width: 100%; vertical-align: top; overflow-wrap: anywhere }
svg text { unicode-bidi: plaintext }

.plan { max-width: 56rem }
.plan-heading { display: grid; grid-template-columns: 1fr 12rem 12rem; gap: 1rem }
.plan-point { flex: 1; padding-block: .4rem .6rem; display: grid; grid-template-columns: 13rem 8rem 1fr auto; gap: .75rem; align-items: start }
.plan-point > button { margin-top: 1.6rem }
@media (max-width: 44rem) {
  .plan-heading { grid-template-columns: 1fr 1fr }
  .plan-heading > :first-child { grid-column: span 2 }
  .plan-point { grid-template-columns: 1fr auto }
  .plan-point > :is(:nth-child(1), :nth-child(3)) { grid-column: span 2 }
  .plan-point > button { grid-area: 2 / 2 }
}

/* An open book has its pages, and a margin beside them. */
.book { display: grid; grid-template-columns: minmax(0, 1fr) 21rem; gap: 2rem 2.5rem; align-items: start }
.pages, .book > aside { display: grid; grid-template-columns: minmax(0, 1fr); gap: 2rem }
.book section { display: grid; grid-template-columns: minmax(0, 1fr); gap: 1rem }
.book section > :not(dialog), .task > *, .history li > *, .covers li > div > * { margin-block: 0 }
@media (max-width: 60rem) { .book { grid-template-columns: minmax(0, 1fr) } }
@media print { .screen-only, .task { display: none } }

.points { display: grid; grid-template-columns: fit-content(60%) 1fr; gap: .25rem .75rem; overflow-wrap: anywhere }
.points dt { font-size: inherit; font-weight: 600; color: var(--foreground) }
.points dd { margin: 0; color: var(--muted-foreground) }

/* The books, or the trainees, that a warning about shared heights is for. */
.shared-heights ul { margin-block: .25rem 0 }
.shared-heights a svg { margin-inline-end: .3rem }

/* The card for whatever someone has to do next. */
.task { border-top: 4px solid var(--spine); overflow-wrap: anywhere }
.task footer { justify-content: space-between; align-items: center }
.targets { display: flex; flex-wrap: wrap; gap: .5rem }
.targets label { flex: 1 1 8rem; padding: .7rem; border: 1px solid var(--input); border-radius: var(--radius) }
.targets label:has(:checked) { border-color: var(--primary-text); background: var(--selected) }
.targets small { flex-basis: 100% }
.sights { display: grid; grid-template-columns: 1fr 1fr; gap: 1rem }
@media (max-width: 30rem) { .sights { grid-template-columns: 1fr } }
.reading-field { font: 600 1.75rem var(--font-figures); height: 3.25rem; color: var(--primary-text) }

/* The readings are on paper that's ruled in blue, with red columns. */
.ink { font: 600 1.15rem var(--font-figures); color: var(--primary-text) }
del.ink { color: var(--foreground); font-weight: 400; text-decoration: line-through 1px var(--destructive) }
#ledger { --row-background: var(--paper); margin: 0; padding: 0; border: 1px solid var(--ruling); border-radius: var(--radius) }
#ledger table { table-layout: fixed; width: 100% }
#ledger :is(th, td) { min-width: 0; padding-inline: .7rem; border-color: var(--ruling) }
#ledger :is(th, td):not(:first-child) { border-inline-start: 1px solid var(--margin-line) }
#ledger td { vertical-align: bottom; padding-block: .5rem; white-space: normal }
#ledger td:first-child { overflow-wrap: anywhere }
#ledger .leg-heading th { position: static; background: var(--muted); color: var(--foreground); font-size: inherit; font-weight: 600; text-align: start; white-space: normal }
#ledger .leg-heading div { display: flex; gap: .5rem; justify-content: space-between; align-items: center }
#ledger .leg-heading button { flex: none }
#ledger .leg-heading:has(.next) th { background: var(--selected) }
#ledger .crossed_out { --row-background: var(--destructive-soft) }
#ledger .why td { height: auto }
#ledger .start td { font-weight: 600 }
#ledger tr:last-child td { border-bottom: 0 }
.leg { display: flex; gap: .6rem; align-items: baseline; padding-block: .2rem }
.leg b { flex: none; min-width: 1.2em; color: var(--muted-foreground); font-weight: 400 }
.readings { display: grid; grid-template-columns: minmax(0, 1fr); justify-items: end; gap: .15rem }
.crossed, .current { max-width: 100%; display: flex; flex-wrap: wrap; gap: 0 .6rem; justify-content: end; align-items: center }
.crossed small, .why small { color: var(--destructive); font-style: italic }
button.current { width: 100%; min-height: 1.75rem; color: var(--muted-foreground) }
button.current:hover { color: var(--primary-text) }

/* Rises and heights are worked out and not read, so they aren't in ink. Their columns have room for
   the widest, which are −9999 and 16999.200. */
#ledger.reduced { --rise-width: 5.5rem; --height-width: 7.25rem; --row-columns: 29% repeat(2, minmax(0, 1fr)) var(--rise-width) var(--height-width) }
#ledger.reduced thead th, #ledger.reduced thead th * { white-space: normal }
#ledger.reduced th:where(:first-child) { width: 29% }
#ledger th:nth-child(4) { width: var(--rise-width) }
#ledger th:nth-child(5) { width: var(--height-width) }
#ledger .level { text-align: end; white-space: nowrap }
#ledger .level span { font: 1rem var(--font-figures) }

.signature { font: italic 1.75rem var(--font-heading); color: var(--primary-text); border-bottom: 1px solid var(--input); overflow-wrap: anywhere }

/* The closing error is shown as the subtraction that it comes from. */
.verdict { --tone: var(--destructive); display: flex; flex-wrap: wrap; gap: 1rem 2rem; align-items: center; background: var(--destructive-soft); border: 0 }
.verdict.closes { --tone: var(--success); background: var(--success-soft) }
.verdict > div { flex: 1 1 14rem }
.verdict h3 { display: flex; gap: .4rem; align-items: center; color: var(--tone); font-size: 1.15rem }
.sum { flex: 1 1 16rem; display: grid; gap: .1rem }
.sum > div { display: flex; flex-wrap: wrap; align-items: baseline; gap: 0 1rem }
.sum dd { margin: 0 0 0 auto; font-family: var(--font-figures) }
.sum > :nth-child(2) dd::before { content: "− " }
.sum > :last-child { border-top: 1px solid var(--tone); margin-top: .3rem; padding-top: .3rem }
.sum > :last-child dd { font-size: 2rem; font-weight: 700; color: var(--tone); white-space: nowrap }

.setup-count, .leg-allowance { display: block; color: var(--muted-foreground) }
.setup-count { margin-inline-start: 1.8rem }

@media (max-width: 40rem) {
  .leg { gap: .4rem }
  #ledger :is(th, td) { padding-inline: .5rem }
  #ledger thead th:first-child { width: 42% }
  #ledger thead th, #ledger thead th * { white-space: normal }
  #ledger .setup td:first-child { font-size: .8rem; padding-inline-end: 0 }
  button.current { column-gap: .3rem }
  .leg b { min-width: 0 }
  .setup-count { margin-inline-start: .9rem }
}

/* A line runs down the history, with a dot for each entry. */
.history { list-style: none; padding: 0; margin-inline-start: .3rem; border-inline-start: 1px solid var(--ruling); display: grid; grid-template-columns: minmax(0, 1fr); gap: .7rem }
.history li { position: relative; padding-inline-start: 1rem; overflow-wrap: anywhere }
.history li::before { content: ""; position: absolute; inset-inline-start: -5px; top: .45em; width: 9px; height: 9px; border-radius: 50%; background: var(--ruling) }
.history .crossing_out::before { background: var(--destructive) }
.history .milestone::before { background: var(--primary-text) }
.history .milestone p { font-weight: 600 }
.history q { display: block; font-style: italic }

/* A long book has every line on the page, but the browser lays each out as it comes into view. It
   can't do that for a table's rows, so they're grids here. */
@media screen {
  .long #ledger :is(table, thead, tbody) { display: block }
  .long #ledger tr { display: grid; grid-template-columns: var(--row-columns, 42% 29% 29%) }
  .long #ledger tr > th { width: auto; height: auto; min-height: 2rem; align-content: center }
  .long #ledger tr > td { height: auto; align-content: end; border-bottom: 0 }
  .long #ledger tbody tr + tr { border-top: 1px solid var(--ruling) }
  .long #ledger [colspan] { grid-column: 1 / -1 }
  .long #ledger .start > :first-child { grid-column: 1 / -2 }
  .long #ledger .setup, .long .history li { content-visibility: auto; contain-intrinsic-height: auto 3rem }

  /* Such a line is cut off at its edge, so this makes room for the dot. */
  .long .history li { margin-inline-start: -5px; padding-inline-start: calc(1rem + 5px) }
  .long .history li::before { inset-inline-start: 0 }
}

/* A phone has no room for a setup's points beside four figures, so they go on a line above. */
@media (max-width: 40rem) {
  #ledger.reduced :is(table, thead, tbody) { display: block }
  #ledger.reduced tr > th { width: auto }
  #ledger.reduced tr { display: grid; grid-template-columns: 25% 25% 19% 31% }
  #ledger.reduced tr > * { height: auto; padding-block: .4rem; align-content: end; border-bottom: 0 }
  #ledger.reduced tr > :not(:first-child) { padding-inline: .3rem }
  #ledger.reduced tbody tr + tr { border-top: 1px solid var(--ruling) }
  #ledger.reduced tr > :first-child { grid-column: 1 / -1 }
  #ledger.reduced .start > :first-child { grid-column: 1 / -2 }
  #ledger.reduced thead th:first-child, #ledger.reduced .setup td:first-child { padding-block: .25rem; border-bottom: 1px dotted var(--ruling) }
  #ledger.reduced tr:not(.start) > :nth-child(2) { border-inline-start: 0 }
  #ledger.reduced .leg-heading th { box-shadow: none }
  #ledger.reduced .level span { font-size: .875rem }
}

.sign-in { width: 100%; max-width: 24rem; margin-inline: auto }
.signed-out { visibility: hidden }
.sign-in-again { width: 26rem; border: 0; background: none; box-shadow: none }
.sign-in-again[open] { display: grid; gap: 1rem }
.sign-in-again > .row { order: -1 }
.sign-in-again::backdrop { background: var(--background) }
