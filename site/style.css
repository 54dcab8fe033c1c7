@import "stet/look";

/* The build works out the page's colors from this one. `stet doc PAGE-PARTS.look` has the other settings, and the classes. */
@palette { color: #4046a8 }

:root {
  --lamp: #e9a23b;
  --night: #14173a;
  --radius: 10px;
  --font-size: 15px;
}

.shell > header { background: var(--night); color: #f3f4ff }
.shell > header nav { background: var(--night) }
.shell > header :is(nav a:hover, nav [aria-current], .ghost:hover) { background: #ffffff1a }
.brand svg { background: var(--lamp); color: var(--night) }
.alert { max-width: none }


.sign-in { width: 100%; max-width: 24rem; margin-inline: auto }
.signed-out { visibility: hidden }
.sign-in-again { width: 26rem; border: 0; background: none; box-shadow: none }
.sign-in-again[open] { display: grid; gap: 1rem }
.sign-in-again > .row { order: -1 }
.sign-in-again::backdrop { background: var(--background) }
fieldset[name=code] { display: contents }
.refusal { max-width: 36rem; margin: 2rem auto }
.short-form { max-width: 28rem }

.count-cards { display: grid; gap: 1rem; grid-template-columns: repeat(auto-fill, minmax(min(100%, 20rem), 1fr)) }
.count-card { position: relative; display: grid; gap: 1rem; align-content: space-between }
.count-card.night-sky { grid-column: 1 / -1 }
.count-card.night-sky h2 { font-size: 1.75rem }
.count-card:hover { border-color: var(--primary) }
.count-card h2 a { color: inherit; text-decoration: none }
.count-card h2 a::after { content: ""; position: absolute; inset: 0 }

.count-header { gap: 1rem 2rem }
.stage-steps { display: grid; grid-template-columns: repeat(4, 1fr); gap: 4px; flex: 0 1 26rem; margin: 0; padding: 0; list-style: none }
.stage-steps li { margin: 0; font-size: 0.8rem; color: var(--muted-foreground) }
.stage-steps li::before { content: ""; display: block; height: 5px; margin-bottom: 0.35rem; border-radius: 3px; background: var(--border) }
.stage-steps .passed::before { background: var(--primary) }
.stage-steps [aria-current] { color: var(--foreground); font-weight: 600 }
.stage-steps [aria-current]::before { background: var(--lamp) }

.overview { display: grid; gap: 1.25rem; align-items: start; grid-template-columns: minmax(0, 1fr) }
@media (min-width: 56rem) { .overview { grid-template-columns: minmax(0, 2fr) minmax(0, 1fr) } }

.roster-entry { display: grid; gap: 1.25rem; align-items: start; grid-template-columns: minmax(0, 1fr) }
@media (min-width: 56rem) { .roster-entry { grid-template-columns: repeat(2, minmax(0, 1fr)) } }
.roster-entry textarea { field-sizing: fixed; width: 100%; height: 16rem; max-height: none; font-family: ui-monospace, monospace; white-space: pre; text-overflow: clip }
.roster-entry pre { margin: 0; overflow-x: auto }
.verdict { outline: none; scroll-margin-block: 6rem }
.verdict header { display: flex; flex-wrap: wrap; gap: 1rem; align-items: center; justify-content: space-between }
.listing { --gap: 0.5rem }
.listing .row-number { width: 5rem }

/* Text that someone typed keeps its line breaks. */
.typed { white-space: pre-line; overflow-wrap: anywhere }

/* So does a confirmation, which may list several decoys and their spots. */
dialog[role=alertdialog] p { white-space: pre-line; overflow-wrap: anywhere }

.two-lines { display: grid; overflow-wrap: anywhere }
.two-lines strong { font-weight: 600 }
.two-lines small { color: var(--muted-foreground); font-weight: 400 }

.aside { display: flex; gap: 0.5rem; align-items: center; color: var(--muted-foreground); font-size: 0.9rem }
.aside svg { flex: none }
.eyebrow { color: var(--muted-foreground); font-size: 0.85rem; font-weight: 600 }
.labeled { display: grid; gap: 0.375rem }
.labeled input { width: 100% }

.job h2 { font-size: 1.5rem; line-height: 1.25 }
.facts { display: grid; grid-template-columns: auto minmax(0, 1fr); gap: 0.5rem 1.25rem; margin: 0 }
.facts > * { margin: 0; font-size: inherit }
.facts dt { color: var(--muted-foreground) }
.instructions { margin: 0; padding-inline-start: 1.2rem; list-style: disc }

/* These are pressed outdoors, in the dark, with cold hands. */
.large { width: 100%; min-height: 3rem; font-size: 1.05rem }
.check-in { display: grid; gap: 1.25rem; grid-template-columns: repeat(2, minmax(0, 1fr)) }
.check-in .large { min-height: 4rem; white-space: normal }
.tally { position: relative }
.tally > button { position: absolute; z-index: 1; top: 0; width: 4.5rem; height: 4.5rem; touch-action: manipulation }
.tally > button + button { inset-inline-end: 0 }
.tally-field { padding-inline: 5rem }
.tally input { width: 100%; height: 4.5rem; font-size: 2.25rem; font-weight: 600; text-align: center }
.tally svg { width: 1.75rem; height: 1.75rem }
.tally-status { display: flex; flex-wrap: wrap; gap: 0 1rem; justify-content: center; min-height: 1lh; color: var(--muted-foreground) }

.follow-up h2 { font-size: 1.5rem }
.choices { display: grid; gap: 0.5rem; margin: 0; padding: 0; border: 0 }
.choice {
  display: flex;
  gap: 0.875rem;
  align-items: center;
  width: 100%;
  padding: 0.875rem 1rem;
  border: 1px solid var(--border);
  border-radius: var(--radius);
}
.choice .two-lines { flex: 1 }
.choice svg { flex: none; width: 1.5rem; height: 1.5rem; color: var(--primary-text) }
.choice strong { font-size: 1.05rem }
label.choice:hover { background: var(--muted); cursor: pointer }
.choice:has(:checked) { border-color: var(--primary); box-shadow: 0 0 0 1px var(--primary) }

.night-sky {
  padding: clamp(1.25rem, 4vw, 2.25rem);
  border: 0;
  border-radius: calc(var(--radius) * 1.5);
  background: radial-gradient(40rem 16rem at 100% 0, #343a8c, transparent), var(--night);
  color: #f3f4ff;
  print-color-adjust: exact;
}
.night-sky :is(h1, h2) { color: inherit }
.night-sky :is(.eyebrow, hgroup p) { color: #bcc2ee }
.night-sky .badge { background: #ffffff26; color: inherit }
.night-sky .badge.danger { background: var(--lamp); color: var(--night) }

.badge.after-name { margin-inline: 0.25rem 0 }
.badge.unanswered { background: none; outline: 1px dashed; outline-offset: -1px }

.caveat p { flex: 1 1 22rem }
@media print { .caveat button { display: none } }
