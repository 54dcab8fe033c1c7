.welcome { display: grid; gap: 1.5rem 3rem; align-items: center; max-width: 64rem; margin-inline: auto; padding: 1rem }
section { display: grid; gap: 1.5rem }
.eyebrow { display: flex; gap: 0.5rem; align-items: center }
h1 { margin: 0; font-size: clamp(1.5rem, 4vw, 2.5rem); line-height: 1.1 }

ol { display: none; gap: 1.25rem; margin: 0; padding-inline-start: 1.5rem; list-style: decimal }
li { margin: 0; padding-inline-start: 0.25rem }
li::marker { color: var(--lamp); font-weight: 700 }
strong { display: block; color: var(--lamp) }

/* On a phone the steps are left out, so that the form shows without scrolling. */
@media (min-width: 52rem) {
  .welcome { grid-template-columns: 3fr 2fr; min-height: 100dvh; padding: 2rem }
  ol { display: grid }
}
