/* The steps are knots along a thread, which is only tacked until the quilt gets there. */
.steps { display: grid; grid-template-columns: repeat(6, 1fr); margin-block: 2rem; padding: 0; list-style: none; font-size: clamp(.7rem, 2.6vw, .9rem) }
.steps li { position: relative; margin: 0; padding-top: 1.6rem; text-align: center; color: var(--muted-foreground); --thread: var(--input) }
.steps li::before { content: ""; position: absolute; top: .5rem; right: 50%; width: 100%; border-top: 2px dashed var(--thread) }
.steps li:first-child::before { content: none }
.steps li::after { content: ""; position: absolute; z-index: 1; top: .15rem; left: calc(50% - .4rem); width: .8rem; height: .8rem; box-sizing: border-box; rotate: 45deg; border: 2px solid var(--thread); background: var(--background) }
.steps .reached { --thread: var(--primary-text) }
.steps .reached::before { border-top-style: solid }
.steps .reached::after { background: var(--thread) }
.steps [aria-current] { color: var(--foreground); font-weight: 700 }
.steps [aria-current]::after { scale: 1.35 }

.stitched { display: flex; align-items: center; gap: .75rem; width: 100%; white-space: nowrap; font-weight: normal }
.stitched progress { flex: 1; min-width: 0 }
