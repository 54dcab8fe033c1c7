.dots { display: flex; flex-wrap: wrap; gap: 0.35rem; font-size: 1.5rem }
.legend { display: flex; flex-wrap: wrap; gap: 0.25rem 1.25rem; margin: 0; padding: 0 }
.legend li { display: flex; gap: 0.4rem; align-items: center; margin: 0 }

/* The kinds differ in shape as well as in color. */
.dot { width: 1em; height: 1em; border: 2px solid; border-radius: 50%; print-color-adjust: exact }
.counted { color: var(--primary-text); background: currentColor }
.unsure { color: var(--primary-text); background: linear-gradient(90deg, currentColor 50%, transparent 50%) }
.silent { color: var(--primary-text); border-style: dotted }
.missed { color: #c9801a; border-width: 0.2em }
.absent { color: var(--muted-foreground); height: 0; align-self: center; border-radius: 2px }
