@import "stet/look";

/* The colors are a walking map's: moss green on warm paper. */
@palette { color: #3d6b45; gray: warm }

:root {
  --font-heading: "Iowan Old Style", "Palatino Linotype", Palatino, Charter, Georgia, serif;
  --font-size: 15px;
  --radius: 10px;
  --background: light-dark(#fbf8f1, #171613);
}

h1 { font-size: 2rem }
h2 { font-size: 1.4rem }
h1, h2, h3 { font-family: var(--font-heading); overflow-wrap: anywhere }
.brand { font-family: var(--font-heading); font-size: 1.15rem }

.back { display: flex; align-items: center; gap: 0.35rem; width: fit-content; text-decoration: none }
.flow > .back + * { margin-top: 0.5rem }
.with-icon { display: flex; align-items: center; gap: 0.4rem }
.with-icon > svg { flex: none }
.flow section { border-top: 1px solid var(--border) }
.stats { margin-bottom: 1.25rem }

@media (width < 40rem) {
  .stats { grid-template-columns: 1fr 1fr; row-gap: 0.75rem }
  .stats > :first-child { grid-column: span 2 }
  .stats > :not(:first-child) dd:first-of-type { font-size: 1.3rem }
}

/* On a tablet, a coordinator's five links only fit in the bar without their icons. */
@media (48rem < width < 60rem) {
  .shell > header nav svg { display: none }
}

/* Cards */
.cards {
  display: grid;
  grid-template-columns: repeat(auto-fill, minmax(min(19rem, 100%), 1fr));
  gap: 1rem;
  padding: 0;
  list-style: none;
}
.book-card { position: relative; display: flex; flex-direction: column; gap: 0.25rem }
.book-card.resting { background: none; filter: grayscale(1) }
.book-card:hover { border-color: var(--primary) }
.book-card :is(h2, h3) { font-size: 1.25rem }
.book-card > .muted { margin-bottom: 0.5rem }
.whats-next p + p { margin-top: 0.15rem }
.summary { display: flex; flex-wrap: wrap; justify-content: space-between; gap: 0 0.75rem }
.card-title { display: flex; align-items: baseline; justify-content: space-between; gap: 0.75rem }
.card-title a { color: inherit; text-decoration: none }

/* The title's link covers its whole card. */
.card-title a::after { content: ""; position: absolute; inset: 0; z-index: 1 }

.first-steps li { counter-increment: step }
.first-steps li::before { content: counter(step); font: 2rem var(--font-heading); color: var(--primary-text) }
.first-steps p { margin-top: 0.35rem; color: var(--muted-foreground) }
.family-invitation { border-color: var(--primary) }
.family-invitation p { flex: 1 1 16rem }
.parents .address, .breaks :is(.name, .badge, small), .whom-to-ask { white-space: normal; overflow-wrap: anywhere }
.child h2 { font-size: 1.5rem }

/* A child's book */
form.next-chapter { display: flex; flex-flow: row wrap; align-items: center; gap: 0.5rem; max-width: none }
.next-chapter hgroup { flex: 1 1 18rem }
.next-chapter > div { flex: 0 1 7.5rem }
.next-chapter > button { align-self: center }
.next-chapter input { width: 100% }
.next-chapter > :is(small, .form-error) { flex-basis: 100% }
.steep-ahead { max-height: 22rem; overflow-y: auto }
.steep-ahead svg { color: var(--warning) }
.steep-ahead .dates { font-size: 0.85em; white-space: normal; overflow-wrap: anywhere }
.target { flex-wrap: wrap }
.target-card { --gap: 0.35rem; overflow-wrap: anywhere }
.target-card .target { font-weight: 600 }
.workings { --gap: 0.5rem }
.so-far { font-weight: 600 }
.next-chapter .so-far { font-size: inherit; color: var(--foreground) }
.reported { color: var(--primary-text); font-weight: 600 }

/* A chapter sorts by its number, but reads as text. */
.chapters :is(th, td):first-child { text-align: start }
.chapters th:first-child button { flex-direction: row }
.chapters td small { display: inline-block }
.chapters td .so-far { display: block }
.chapters td button + button { margin-inline-start: 0.35rem }

/* On a tablet, the headings only fit beside a row's two buttons with less room around them. */
@media (48rem < width < 60rem) {
  .chapters :is(th, td):not(:first-child, :last-child) { padding-inline-start: 0 }
}

/* Forms */
.form-dialog { width: 30rem }
fieldset.weekdays { display: flex; flex-flow: row wrap; gap: 0.5rem 1rem }
.short-form, .shelf-search { max-width: 26rem }
textarea.contents { min-height: 8rem; max-height: 40vh }

/* The book editor */
.retirement { --gap: 0.5rem; margin-top: 2.5rem }
.chapter-row { display: flex; flex: 1; align-items: center; gap: 0.5rem; min-width: 0 }
.chapter-row > .number { min-width: 1.5rem }
.chapter-row > :is(.chapter-title, form) { flex: 1; margin: 0; overflow-wrap: anywhere }

/* Signing in */
.welcome {
  --hill-height: clamp(6rem, 16vw, 12rem);
  display: grid;
  grid-template-columns: repeat(auto-fit, minmax(min(20rem, 100%), 1fr));
  place-content: center;
  align-items: center;
  gap: 2rem 3rem;
  max-width: 64rem;
  min-height: 100dvh;
  margin-inline: auto;
  padding: 1.5rem;
}
.welcome > :first-child h1 { font-size: clamp(2.2rem, 5vw, 3.2rem) }
.welcome > :first-child p { font-size: 1.1rem; color: var(--muted-foreground) }
.sign-in { width: 100%; max-width: 24rem; margin-inline: auto }
.signed-out { visibility: hidden }
.sign-in-again { width: 26rem; border: 0; background: none; box-shadow: none }
.sign-in-again[open] { display: grid; gap: 1rem }
.sign-in-again > .row { order: -1 }
.sign-in-again::backdrop { background: var(--background) }
