@import "stet/look";

/* The build works out the page's colors from this one, which is a young red wine's. */
@palette { color: #8a1c43; gray: warm }

:root { --font-heading: "Iowan Old Style", Charter, Georgia, "Noto Serif", serif }

.brand { font-family: var(--font-heading); font-size: 1.1rem }
.brand svg { color: var(--primary-text) }
.account-menu > .wide-only { max-width: 14rem; overflow: hidden; text-overflow: ellipsis; white-space: nowrap }
.form-page { width: 100%; max-width: 42rem }

/* Signing in */
.welcome {
  display: grid;
  grid-template-columns: repeat(auto-fit, minmax(min(100%, 22rem), 1fr));
  gap: 3rem;
  place-content: center;
  align-items: center;
  max-width: 64rem;
  min-height: 100dvh;
  margin-inline: auto;
  padding: 2rem 1.25rem;
}
.welcome h1 { font-size: clamp(2.2rem, 5vw, 3.2rem); line-height: 1.05; color: var(--primary-text) }
.welcome h1 + p { font-size: 1.1rem; color: var(--muted-foreground) }
.sign-in { width: 100%; max-width: 24rem; margin-inline: auto }
.signed-out { visibility: hidden }
.sign-in-again { width: 26rem; border: 0; background: none; box-shadow: none }
.sign-in-again[open] { display: grid; gap: 1rem }
.sign-in-again > .row { order: -1 }
.sign-in-again::backdrop { background: var(--background) }
fieldset[name=code] { display: contents }

/* Forms */
.field-row { display: grid; grid-template-columns: repeat(auto-fill, minmax(10rem, 1fr)); gap: 1rem; align-items: start }
.field-row + small { margin-top: -0.5rem }

/* A tank's page */
.description { max-width: 46rem; white-space: pre-line; overflow-wrap: anywhere }

/* A wide column, with a card beside it that stays in view */
.with-aside { display: grid; grid-template-columns: minmax(0, 1fr); gap: 1.5rem; align-items: start }
.big-number { display: block; font: 600 1.75rem/1.2 var(--font-heading) }

@media (width >= 60rem) {
  .with-aside { grid-template-columns: minmax(0, 1fr) 22rem }
  .with-aside > aside { position: sticky; top: 5rem }
}

/* The cellar's form */
.doorway-fields { display: grid; flex: 1; grid-template-columns: 2fr 1fr 1fr auto; gap: 0.75rem; align-items: start }
.doorway-fields > button { margin-top: 1.6rem }

@media (width < 40rem) {
  .doorway-fields { grid-template-columns: 1fr 1fr auto }
  .doorway-fields > :first-child { grid-column: 1 / -1 }
}
