.welcome { display: grid; grid-template-columns: minmax(0, 32rem) minmax(0, 24rem); place-content: center; align-items: center; gap: 2rem 4rem; min-height: 100dvh; padding: 1.25rem }
.sampler { display: grid; grid-template-columns: repeat(6, 1fr); gap: .4rem; padding: .6rem; border-radius: .4rem; background: #2f4480; outline: 1.5px dashed #faf4e699; outline-offset: -.33rem; --picture-size: 100% }
h1 { font-size: clamp(1.9rem, 5vw, 2.6rem) }
.lead { font-size: 1.2rem }
ol { margin: 0; padding-inline-start: 1.25rem; color: var(--muted-foreground) }

@media (max-width: 52rem) {
  .welcome { grid-template-columns: minmax(0, 24rem) }
}
