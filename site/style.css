@import "stet/look";

/* Saffron and deep blue, as on the Nishan Sahib outside a gurdwara. */
@palette { color: #1f3a7a; gray: warm }

:root {
  --radius: 0.75rem;
  --font-heading: "Iowan Old Style", "Palatino Linotype", Palatino, Georgia, "Noto Serif", serif;
  --saffron: #f59e0b;
  --saffron-wash: light-dark(#fff6e3, #33270f);
  --navy: #172b5c;
}

.emblem {
  display: inline-grid;
  place-items: center;
  width: 2em;
  height: 2em;
  border-radius: 50%;
  background: var(--saffron);
  color: var(--navy);
}
.emblem svg { width: 1.2em; height: 1.2em; color: inherit }

.shell > header { border-top: 4px solid var(--saffron) }
.shell > main { max-width: 68rem }
.brand { font-family: var(--font-heading); font-size: 1.15rem }
.account-menu { margin-inline-start: auto }

.short-form { max-width: 28rem }
.pair { display: grid; grid-template-columns: 1fr 1fr; gap: 1rem; align-items: start }

.form-dialog { width: 30rem }
.form-dialog[open] { display: grid; gap: 1rem }
.form-dialog > * { margin: 0 }
.form-dialog footer { display: flex; justify-content: end; gap: 0.5rem }

.spoiling { display: block }
.spoiling ul { margin: 0.25rem 0 0 }

/* Signing in */
.welcome {
  display: grid;
  grid-template-columns: repeat(auto-fit, minmax(min(20rem, 100%), 26rem));
  place-content: center;
  align-items: center;
  gap: 2rem 4rem;
  min-height: 100dvh;
  padding: 1.5rem;
  background: var(--saffron-wash);
}
.welcome h1 { font-size: 2.5rem; line-height: 1.1 }
.welcome .emblem { font-size: 2rem }
.sign-in { width: 100%; max-width: 24rem; margin-inline: auto }
.signed-out { visibility: hidden }
.sign-in-again { width: 26rem; border: 0; background: none; box-shadow: none }
.sign-in-again[open] { display: grid; gap: 1rem }
.sign-in-again > .row { order: -1 }
.sign-in-again::backdrop { background: var(--background) }
fieldset[name=code] { display: contents }
