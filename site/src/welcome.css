.welcome { display: grid; gap: 2.5rem 4rem; align-content: center; box-sizing: border-box; max-width: 72rem; min-height: 100dvh; margin: auto; padding: 2rem 1.25rem; grid-template-columns: minmax(0, 1fr) }
.welcome h1 { margin: .75rem 0; font-size: clamp(2rem, 5vw, 3rem); line-height: 1.1 }
.welcome h1 + p { max-width: 36rem; font-size: 1.15rem }
.office { display: flex; align-items: center; gap: .5rem; color: var(--primary-text); font-weight: 600; letter-spacing: .08em; text-transform: uppercase }
.example h2 { margin: 0 0 .25rem }

@media (min-width: 60rem) {
  .welcome { grid-template-columns: minmax(0, 1fr) 24rem }
  .door { grid-area: 1 / 2 / 3; align-self: center }
}
