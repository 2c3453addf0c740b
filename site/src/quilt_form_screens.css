.quilt-form { max-width: 44rem }

.choices { display: grid; gap: .5rem; border: 0; padding: 0 }
.choices legend { margin-bottom: .4rem; padding: 0 }
.choices label { margin: 0; padding: .6rem; border: 1px solid var(--border); border-radius: var(--radius); cursor: pointer }
.choices label:has(:checked) { border-color: var(--primary); box-shadow: 0 0 0 1px var(--primary) }
.choices label:has(:focus-visible) { outline: 2px solid var(--ring); outline-offset: 2px }
.choices small { display: block; font-weight: normal; color: var(--muted-foreground) }

.styles { grid-template-columns: repeat(auto-fit, minmax(16rem, 1fr)) }
.swatches { grid-template-columns: repeat(auto-fit, minmax(5.5rem, 1fr)); --picture-size: 3rem }
.swatches label { display: flex; flex-direction: column; align-items: center; gap: .35rem; padding-inline: .25rem; font-size: .8125rem }
