form { gap: .5rem; max-width: none }
form footer { margin: 0; padding: 0; border: 0 }

.history { margin-inline-start: .3rem; padding: 0; list-style: none; border-inline-start: 2px dashed var(--border) }
.history li { position: relative; display: flex; flex-wrap: wrap; justify-content: space-between; align-items: baseline; gap: .1rem 1rem; margin: 0; padding: .5rem 0 .5rem 1.25rem }
.history li::before { content: ""; position: absolute; top: 1rem; left: -.31rem; width: .5rem; height: .5rem; rotate: 45deg; background: var(--primary-text) }
.history time { font-size: .8125rem }
.history blockquote { width: 100%; margin: .25rem 0 0; padding: .6rem .85rem; border: 0; border-radius: var(--radius); color: inherit; background: var(--muted) }
