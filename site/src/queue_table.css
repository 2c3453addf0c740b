.quilt-link small { display: block; font-weight: normal }

.timeline { display: block; width: 22rem; --thread: var(--primary-text) }
.timeline.at-risk { --thread: var(--destructive) }
.timeline line { stroke: var(--border); stroke-width: .12 }
.timeline rect { fill: var(--thread); opacity: .6 }
.timeline path { fill: var(--foreground); stroke: var(--background); stroke-width: .15 }

.legend { max-width: none; text-align: end; font-size: .875rem }
.legend span { display: inline-block; height: .6rem; margin-inline: 1rem .45rem }
.legend .bar { width: 1.5rem; border-radius: 2px; background: var(--primary-text); opacity: .6 }
.legend .pin { width: .6rem; rotate: 45deg; background: var(--foreground) }
