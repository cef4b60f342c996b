.need h2 { font-size: 1.2rem }
.need h2 span { margin-inline-start: 0.25rem; white-space: nowrap }
.need > div { flex-basis: 7rem }
.need > footer {
  display: flex;
  flex-basis: 100%;
  flex-wrap: wrap;
  justify-content: space-between;
  gap: 0.4rem 1rem;
  margin-top: 0.25rem;
  font-size: 0.85rem;
}
.urgent :global(.date-tile) { background: var(--saffron); color: var(--navy) }
.first-gap a { color: inherit }

.cover-bar {
  display: flex;
  flex-basis: 100%;
  height: 0.5rem;
  overflow: hidden;
  border-radius: 1rem;
  background: var(--border);
}
.in-store { --tone: var(--in-store) }
.pledged { --tone: var(--pledged) }
.cover-bar span { background: var(--tone); transition: width 0.4s }

ul { margin: 0; padding: 0; list-style: none }
.legend { display: flex; flex-wrap: wrap; gap: 0 1rem; color: var(--muted-foreground) }
.legend li { margin: 0 }
.legend li::before {
  content: "";
  display: inline-block;
  width: 0.55rem;
  height: 0.55rem;
  margin-inline-end: 0.35rem;
  border-radius: 50%;
  background: var(--tone, var(--border));
}

details { border: 0; padding: 0 }
details[open] { flex-basis: 100% }
summary { width: fit-content; min-height: 0; padding: 0; font-weight: 500 }
details li { display: flex; justify-content: space-between; gap: 1rem; margin-top: 0.25rem }
