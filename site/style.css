@import "stet/look";

/* Saffron and deep blue, as on the Nishan Sahib outside a gurdwara. */
@palette { color: #1f3a7a; gray: warm }

:root {
  --radius: 0.75rem;
  --font-size: 1rem;  /* Many givers are elders. */
  --spacing: 4.5px;
  --font-heading: "Iowan Old Style", "Palatino Linotype", Palatino, Georgia, "Noto Serif", serif;
  --saffron: #f59e0b;
  --saffron-wash: light-dark(#fff6e3, #33270f);
  --saffron-text: light-dark(#9a4a00, #fbbf54);
  --in-store: light-dark(#2f7d54, #5cc08a);
  --pledged: light-dark(#6f8fdc, #7f9ff0);
  --navy: #172b5c;
}

.emblem {
  display: inline-grid;
  place-items: center;
  width: 2em;
  height: 2em;
  border-radius: 50%;
  background: var(--saffron);
  color: var(--navy);
}
.emblem svg { width: 1.2em; height: 1.2em; color: inherit }

.shell > header { border-top: 4px solid var(--saffron) }
.shell > main { max-width: 68rem }
.brand { flex: 0 1 auto; min-width: 2rem; font-family: var(--font-heading); font-size: 1.15rem }
.brand .emblem { flex: none; font-size: 1rem }
.brand span:last-child { overflow: hidden; text-overflow: ellipsis; white-space: nowrap }
.account-menu { flex: none; margin-inline-start: auto }
.account-menu span { max-width: 10rem; overflow: hidden; text-overflow: ellipsis }

/* On a tablet, a storekeeper's five links need the room, and so do the store's figures. */
@media (48rem < width < 64rem) {
  .shell > header nav svg, .account-menu span { display: none }
  .lots thead * { white-space: normal }
}

.short-form { width: 100%; max-width: 28rem }
.zone { display: grid; gap: 0.4rem }
.alert { max-width: none }
.pair { display: grid; grid-template-columns: 1fr 1fr; gap: 1rem; align-items: start }

.form-dialog { width: 33rem }
.form-dialog[open] { display: grid; gap: 1rem }
.apart { margin-inline-end: auto }
.form-dialog > * { margin: 0 }
.form-dialog footer { display: flex; justify-content: end; gap: 0.5rem }

/* Lists of meals, needs and pledges */
.tiles { display: grid; gap: 0.625rem; margin: 0; padding: 0; list-style: none }
.tile {
  position: relative;
  display: flex;
  flex-wrap: wrap;
  align-items: center;
  gap: 0.5rem 1rem;
  padding: 0.875rem 1rem;
  border: 1px solid var(--border);
  border-radius: var(--radius);
  background: var(--card);
  break-inside: avoid;
}
.tile > div { flex: 1 1 11rem; min-width: 0; overflow-wrap: anywhere }
.tile :is(h2, h3) { font-family: var(--font-sans); font-size: 1.05rem; margin: 0 }
.tile > .row { margin-inline-start: auto }
.tile p { margin: 0.125rem 0 0 }
.meal:hover { border-color: var(--primary) }
.meal h2 a { color: inherit; text-decoration: none }
.meal h2 a::after { content: ""; position: absolute; inset: 0 }

.date-tile {
  display: grid;
  flex: none;
  width: 3.5rem;
  padding: 0.375rem 0;
  border-radius: 0.5rem;
  background: var(--saffron-wash);
  font-size: 0.72rem;
  line-height: 1.2;
  text-align: center;
  text-transform: uppercase;
}
.date-tile b { font-size: 1.35rem }
.lacking { color: var(--saffron-text) }
.picks { margin: 0; padding: 0; list-style: none; font-size: 0.9em }

.overdue .date-tile { background: var(--muted); color: var(--muted-foreground) }

.preview {
  display: grid;
  gap: 0.4rem;
  padding: 0.875rem 1rem;
  border-radius: var(--radius);
  background: var(--saffron-wash);
}
.preview :is(ul, p) { margin: 0 }

/* Planning a meal */
.meal-form { max-width: 44rem }
.trio { display: grid; grid-template-columns: repeat(auto-fit, minmax(9rem, 1fr)); gap: 1rem }
.scale { justify-self: start }
.lines { display: grid; gap: 0.5rem }
.lines:empty { display: none }
.line {
  display: grid;
  grid-template-columns: minmax(0, 24rem) auto;
  justify-content: start;
  gap: 0.25rem;
}
.line > button { align-self: start }
.line label { display: flex; align-items: center; justify-content: space-between; gap: 0.75rem }
.line .input { flex: none; width: 9rem }
.choices { --gap: 0.5rem }

/* Counting the shelves */
.count-sheet { max-width: 44rem }
.shelf.counted { border-color: var(--primary) }
.shelf > .count-lines { flex-basis: 100% }
.count-lines { display: grid; gap: 0.75rem }
.count-line { display: grid; grid-template-columns: minmax(0, 1fr) minmax(8.75rem, 1fr) auto; gap: 0.5rem; align-items: start }
.count-line > button { grid-area: 1 / 3; margin-top: 1.75rem }
.count-line + .count-line { padding-top: 0.75rem; border-top: 1px solid var(--border) }
.count-question { width: 40rem }
.count-question ul { max-height: 35dvh; overflow-y: auto }
.count-question footer { flex-wrap: wrap }

.spoiling, .missed { display: block }
.spoiling ul, .missed ul { margin: 0.25rem 0 0 }

/* A printed list goes on the notice board, so it has nothing that's one person's. */
@media print {
  .screen-only, .account-menu, .tile button.primary { display: none }
}

/* Signing in */
.welcome {
  display: grid;
  grid-template-columns: repeat(auto-fit, minmax(min(20rem, 100%), 26rem));
  place-content: center;
  align-items: center;
  gap: 2rem 4rem;
  min-height: 100dvh;
  padding: 1.5rem;
  background: var(--saffron-wash);
}
.welcome h1 { font-size: 2.5rem; line-height: 1.1 }
.welcome .motto { color: var(--saffron-text); font-weight: 600 }
.welcome .emblem { font-size: 2rem }
.sign-in { width: 100%; max-width: 24rem; margin-inline: auto }
.signed-out { visibility: hidden }
.sign-in-again { width: 26rem; border: 0; background: none; box-shadow: none }
.sign-in-again[open] { display: grid; gap: 1rem }
.sign-in-again > .row { order: -1 }
.sign-in-again::backdrop { background: var(--background) }
fieldset[name=code] { display: contents }
