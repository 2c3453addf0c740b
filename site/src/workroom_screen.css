.unread a { overflow-wrap: anywhere }
.stats dd { font-size: clamp(1.35rem, 4vw, 2rem) }

.coming-days { display: grid; grid-template-columns: repeat(7, minmax(0, 1fr)); gap: .5rem; padding: 0; list-style: none }
.coming-days > li { display: flex; flex-direction: column; gap: .5rem; margin: 0; padding: .65rem; border: 1px solid var(--border); border-radius: var(--radius); background: var(--card) }
.coming-days > li:first-child { border-color: var(--primary) }
.coming-days > .off { border-style: dashed; background: none }
.coming-days h3 { font-size: 1rem }

.task { display: grid; grid-template-columns: auto 1fr; align-items: center; gap: .15rem .4rem; color: inherit; font-size: .875rem; line-height: 1.25; text-decoration: none; --picture-size: 1.25rem }
.task span { grid-column: 1 / -1; overflow-wrap: anywhere }
.task:hover span { text-decoration: underline }

@media (max-width: 56rem) {
  .coming-days { grid-template-columns: 1fr; gap: .35rem }
  .coming-days > li { display: grid; grid-template-columns: 4rem 1fr; align-items: center; padding-block: .45rem }
  .coming-days > li > :not(h3) { grid-column: 2 }
  .task { grid-template-columns: auto 2.6rem 1fr }
  .task span { grid-column: auto }
}
