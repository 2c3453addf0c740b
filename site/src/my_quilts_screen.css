.quilt-cards { display: grid; grid-template-columns: repeat(auto-fill, minmax(min(26rem, 100%), 1fr)); gap: 1rem; padding: 0; list-style: none }
.quilt-card { position: relative; display: flex; align-items: start; gap: 1.25rem; margin: 0 }
.quilt-card > div { flex: 1; display: grid; justify-items: start; gap: .45rem; min-width: 0 }
.quilt-card h2 { overflow-wrap: anywhere }
.quilt-card:hover { border-color: var(--primary) }
.quilt-card h2 a { color: inherit; text-decoration: none }

/* The title's link covers the whole card. */
.quilt-card h2 a::after { content: ""; position: absolute; inset: 0 }

@media (max-width: 30rem) {
  .quilt-card { gap: 1rem; --picture-size: 4.5rem }
}
