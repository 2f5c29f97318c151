main { min-height: 100dvh; max-width: 62rem; margin-inline: auto; padding: 2rem 1rem; display: grid; grid-template-columns: minmax(0, 1fr) 24rem; gap: 2rem 4rem; align-content: center; align-items: center }
h1 { display: flex; gap: .75rem; align-items: center; font-size: clamp(1.9rem, 5vw, 3rem); color: var(--primary-text) }
h1 :global(svg) { width: .9em; height: .9em }
.lead { font-size: 1.15rem; color: var(--muted-foreground) }

.specimen { background: var(--paper); border: 1px solid var(--ruling); border-inline-start: .75rem solid var(--spine); border-radius: var(--radius); rotate: -1.2deg; margin-top: 1rem; box-shadow: 0 8px 24px #0002 }
.specimen p { display: flex; align-items: center; margin: 0; padding: .7rem 1rem; border-bottom: 1px solid var(--ruling) }
.specimen p:last-child { border: 0 }
.specimen p > :first-child { flex: 1 }
.specimen p > span + span:not(.badge) { width: 7.5rem; text-align: end }
.specimen del { margin-inline-end: .6rem }
.specimen .signature { border: 0 }

@media (max-width: 54rem) {
  main { grid-template-columns: minmax(0, 24rem); justify-content: center }
  .specimen { display: none }
}
