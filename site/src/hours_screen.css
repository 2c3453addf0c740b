.weeks { padding: 0; list-style: none }
.week { display: grid; grid-template-columns: 12rem 1fr 8rem auto; align-items: center; gap: .5rem 1.25rem; padding: .7rem 1rem }
.weeks .week { border-bottom: 1px solid var(--border) }
.week h3 { font-size: 1rem }

.days { display: grid; grid-template-columns: repeat(7, 1fr); gap: .25rem; margin: 0; padding: 0; list-style: none }
.days li { position: relative; display: grid; margin: 0; padding: .3rem 0; border-radius: .3rem; text-align: center; white-space: nowrap; background: color-mix(in oklab, var(--primary) 12%, transparent) }
.days small { color: var(--muted-foreground) }
.days .off { background: none; color: var(--muted-foreground); outline: 1px dashed var(--border); outline-offset: -1px }
.days .off :global(b) { font-weight: normal }
.days .past { opacity: .5 }
.days .today { outline: 2px solid var(--primary); outline-offset: -2px }

/* A diamond marks a promised date, as it does in the workroom. */
.due::before { content: ""; display: inline-block; width: .45rem; height: .45rem; rotate: 45deg; background: var(--foreground) }
.days .due::before { position: absolute; top: -.15rem; left: calc(50% - .22rem) }
.total .due { display: block; color: var(--muted-foreground) }
.total .due::before { margin-inline-end: .45rem }

@media (max-width: 56rem) {
  .week { grid-template-columns: 1fr auto }
  .weeks .week { padding-inline: 0 }
  .week > button { grid-area: 1 / 2 }
  .days, .total { grid-column: 1 / -1 }
  .total { display: flex; justify-content: space-between }
  .days small { font-size: .7rem }
}
