.heading { display: flex; align-items: center; gap: 1.5rem; --picture-size: clamp(5.5rem, 18vw, 9rem) }
.heading > div { display: grid; justify-items: start; gap: .4rem; min-width: 0 }
.heading h1 { overflow-wrap: anywhere }

.quilt-columns { display: grid; grid-template-columns: minmax(0, 1fr) 19rem; grid-template-rows: auto 1fr; align-items: start; gap: 2rem 2.5rem }
.quilt-columns > div { --gap: 1.5rem }
aside { grid-area: 1 / 2 / 3; justify-items: start; align-items: start }

.facts { display: grid; width: 100%; margin: 0 }
.facts > div { display: flex; justify-content: space-between; gap: .25rem 1rem; padding-block: .6rem; border-bottom: 1px dashed var(--border) }
.facts dt { color: var(--muted-foreground); font-weight: normal }
.facts dd { margin: 0; font-weight: 600 }
.facts .notes { flex-direction: column }
.facts .notes dd { font-weight: normal }

@media (max-width: 56rem) {
  .quilt-columns { grid-template-columns: minmax(0, 1fr); gap: 1.5rem }
  aside { grid-area: auto }
}
