.headline { display: grid; gap: 1.5rem }
.headline h2 { font-size: 1.5rem }

.figure { display: grid; gap: 0.5rem 2rem; align-items: end }
@media (min-width: 40rem) { .figure { grid-template-columns: 12rem minmax(0, 1fr) } }
.figure-value { display: grid; overflow-wrap: anywhere }
.figure-value strong { font-size: 3.25rem; font-weight: 700; line-height: 1.05 }
.figure-value em { font-size: 2rem; font-style: normal }

.bar { display: flex; height: 1.75rem }
.seen { background: #a9b3ff }
.unseen { background: repeating-linear-gradient(135deg, var(--lamp) 0 6px, #b9771c 6px 9px) }
.bar-caption { display: flex; flex-wrap: wrap; gap: 0 1rem; margin-top: 0.4rem }
.lamp { color: var(--lamp); font-weight: 600 }

.likely { display: grid; grid-template-columns: minmax(0, 1fr); gap: 0.5rem 2rem; align-items: baseline; padding-top: 1rem; border-top: 1px solid #ffffff33 }
@media (min-width: 40rem) { .likely { grid-template-columns: 12rem minmax(0, 1fr) } }
.likely .why-none { grid-column: -2 }
.likely dl { display: flex; flex-wrap: wrap; gap: 0.5rem 2rem; margin: 0 }
.likely :is(dt, dd) { margin: 0; color: inherit; font: inherit }
.likely dd { font-size: 1.5rem; font-weight: 600; overflow-wrap: anywhere }

.working, .working-likely { display: grid; grid-template-columns: 1fr; gap: 0; margin: 0 }
:is(.working, .working-likely) div { display: flex; justify-content: space-between; gap: 1rem; padding-block: 0.4rem }
:is(.working, .working-likely) :is(dt, dd) { margin: 0; color: inherit; font: inherit }
:is(.working, .working-likely) dd { font-variant-numeric: tabular-nums; white-space: nowrap }
:is(.working, .working-likely) .sum { border-top: 1px solid var(--border); font-weight: 600 }
