@import "stet/look";

/* The build works out the page's colors from this one, which is a young red wine's. */
@palette { color: #8a1c43; gray: warm }

:root { --font-heading: "Iowan Old Style", Charter, Georgia, "Noto Serif", serif }

.brand { font-family: var(--font-heading); font-size: 1.1rem }
.account-menu > .wide-only { max-width: 14rem; overflow: hidden; text-overflow: ellipsis; white-space: nowrap }
nav .badge { padding-inline: 0.45em; border-radius: 1em; background: var(--primary); color: var(--primary-foreground) }
.stats { margin-bottom: 0.75rem }
.form-page { width: 100%; max-width: 42rem }

/* Signing in */
.welcome {
  display: grid;
  grid-template-columns: repeat(auto-fit, minmax(min(100%, 22rem), 1fr));
  gap: 3rem;
  place-content: center;
  align-items: center;
  max-width: 64rem;
  min-height: 100dvh;
  margin-inline: auto;
  padding: 2rem 1.25rem;
}
.welcome h1 { font-size: clamp(2.2rem, 5vw, 3.2rem); line-height: 1.05; color: var(--primary-text) }
.welcome h1 + p { font-size: 1.1rem; color: var(--muted-foreground) }
.welcome .checkpoints { grid-template-columns: repeat(3, 1fr) }
.sign-in { width: 100%; max-width: 24rem; margin-inline: auto }
.signed-out { visibility: hidden }
.sign-in-again { width: 26rem; border: 0; background: none; box-shadow: none }
.sign-in-again[open] { display: grid; gap: 1rem }
.sign-in-again > .row { order: -1 }
.sign-in-again::backdrop { background: var(--background) }
fieldset[name=code] { display: contents }

/* Forms */
.field-row { display: grid; grid-template-columns: repeat(auto-fill, minmax(10rem, 1fr)); gap: 1rem; align-items: start }
.field-row + small { margin-top: -0.5rem }

/* A tank's page */
.description { max-width: 46rem; white-space: pre-line; overflow-wrap: anywhere }

/* A wide column, with a card beside it that stays in view */
.with-aside { display: grid; grid-template-columns: minmax(0, 1fr); gap: 1.5rem; align-items: start; max-width: none }
.big-number { display: block; font: 600 1.75rem/1.2 var(--font-heading) }

@media (width >= 60rem) {
  .with-aside { grid-template-columns: minmax(0, 1fr) 22rem }
  .with-aside > aside { position: sticky; top: 5rem }
}

/* The cellar's form */
.places > li { padding-block: 0.6rem }
.place-fields { display: grid; flex: 1; grid-template-columns: 2fr repeat(2, minmax(6.5rem, 1fr)) auto; gap: 0.75rem; align-items: start }
.place-fields.corner { grid-template-columns: 1fr 1fr 1fr auto }
.place-fields.corner > :first-child { grid-column: 1 / -2 }
.place-fields.corner > :nth-child(2) { grid-column: 1 }
.place-fields > button { margin-top: 1.6rem }

@media (width < 40rem) {
  .place-fields { grid-template-columns: 1fr 1fr auto }
  .place-fields.corner { grid-template-columns: 1fr 1fr }
  .place-fields > :first-child, .place-fields.corner > :first-child { grid-column: 1 / -1 }
  .place-fields > button { justify-self: end }
}

/* The winery's board */
select.order { width: auto }
.measure-prompt { display: flex; flex-wrap: wrap; gap: 1rem; align-items: center; border-color: var(--primary-text) }
.measure-prompt > div { flex: 1 1 16rem }
.measure-prompt > svg { width: 2rem; height: 2rem; color: var(--primary-text) }
.tank-cards { display: grid; grid-template-columns: repeat(auto-fill, minmax(min(100%, 16rem), 1fr)); gap: 1rem; padding: 0; list-style: none }
.tank-card { position: relative; display: flex; flex-direction: column; gap: 0; margin: 0; padding: 0; overflow: hidden }
.tank-card:hover { border-color: var(--primary-text) }
.tank-card:has(a:focus-visible) { outline: 2px solid var(--ring); outline-offset: 2px }
.tank-card .facts { display: flex; flex: 1; flex-direction: column; gap: 0.15rem; padding: 0.9rem 1rem }
.tank-card h3 { flex: 1; margin-bottom: 0.3rem; font: 600 1.05rem/1.25 var(--font-heading); overflow-wrap: anywhere }
.tank-card h3 a { color: inherit; text-decoration: none; outline: 0 }
.tank-card h3 a::after { content: ""; position: absolute; inset: 0 }
.tank-card .headline { display: flex; justify-content: space-between; font-size: 1.05rem; font-weight: 600 }
.tank-card p, .verdict p { margin: 0 }
.tank-card > .badge { position: absolute; inset: 0.6rem auto auto 0.6rem; outline: 1px solid var(--card) }
.tank-card .verdict { border-radius: 0 }

.verdict { display: grid; gap: 0.2rem; padding: 0.75rem 1rem; border-radius: var(--radius); overflow-wrap: anywhere }
.verdict > strong { display: flex; gap: 0.4rem; align-items: center; color: var(--tone) }
.verdict b { font-weight: 600 }
.passes { --tone: var(--success); --tone-soft: var(--success-soft) }
.tight { --tone: var(--warning); --tone-soft: var(--warning-soft) }
.stopped { --tone: var(--destructive); --tone-soft: var(--destructive-soft) }
.verdict { background: var(--tone-soft) }

/* Drawings */
.drawing { display: block; width: 100% }
.drawing * { vector-effect: non-scaling-stroke }
.portrait { height: 10.5rem; border-bottom: 3px solid var(--accent); background: linear-gradient(var(--muted), var(--secondary)) }
.tank { stroke: #5d666e; stroke-linejoin: round }
.tank .steel { fill: url(#steel) }
.tank .fitting { fill: #b3bac1 }
.tank .jacket { fill: #5d666e; fill-opacity: 0.14; stroke-opacity: 0.5 }
.person { fill: var(--primary-text); opacity: 0.35 }
.scene { border-bottom: 3px solid var(--input); border-radius: var(--radius) var(--radius) 0 0 }
.scene:has(.plan) { border-color: transparent }
.scene .wall { fill: light-dark(#e4dacb, #453d35) }
.scene .opening { fill: var(--background) }
.scene .limit { fill: none; stroke: var(--tone); stroke-width: 2 }
.scene .guide { fill: none; stroke: var(--muted-foreground); stroke-dasharray: 3 3 }
.scene .diagonal { stroke: var(--primary); stroke-width: 2 }
.scene :is(.skates, .hoist) { fill: var(--gear); fill-opacity: 0.6; stroke: var(--gear) }

/* The way in, one opening at a time */
.checkpoints { display: grid; grid-template-columns: repeat(auto-fill, minmax(9.5rem, 1fr)); gap: 1.25rem 0.9rem; padding: 0; list-style: none }
.checkpoints { --gear: light-dark(#1f5fa8, #8ab8f0) }
.checkpoints .added { color: var(--gear) }
.checkpoints :is(li, p) { margin: 0 }
.checkpoints h3 { margin: 0.5rem 0 0; overflow-wrap: anywhere }
.checkpoints .finding { display: flex; gap: 0.25rem; margin-top: 0.2rem; color: var(--tone); font-weight: 600 }
.checkpoints .finding svg { flex: none; margin-top: 0.15rem }

/* An offer */
@media (width < 60rem) {
  /* An open offer goes between the verdict and the drawings, so the report's parts join the grid. */
  .with-aside:has(> .offer.open) { gap: 1rem }
  .with-aside:has(> .offer.open) > .report { display: contents }
  .with-aside:has(> .offer.open) .verdict, .offer.open { order: -1 }
  #offer-status { scroll-margin-block: 8rem }
}

.offer form > button { width: 100% }
.offer { --gap: 0.9rem }
.offer form { gap: 0.75rem }
.offer textarea { min-height: 2.25rem }
.offer [role=status] p { margin: 0.25rem 0 0 }
.history { display: grid; gap: 0.75rem; padding: 1rem 0 0; border-top: 1px solid var(--border); list-style: none; overflow-wrap: anywhere }
.history li { display: grid }
.history :is(li, p) { margin: 0 }
.history blockquote { margin: 0.25rem 0 0; padding-inline-start: 0.6rem; border-inline-start: 2px solid var(--accent); white-space: pre-line }
.history time { color: var(--muted-foreground); font-size: 0.9em }
.changes { margin: 0; padding: 0.75rem 0.75rem 0.75rem 1.75rem; border-radius: var(--radius); background: var(--warning-soft); overflow-wrap: anywhere }
