.timeline :global(:is(th, td):not(:first-child)) { padding-inline: 0; text-align: center }
.timeline :global(thead th:not(:first-child)) {
  font-size: 0.8rem;
  white-space: normal;
  word-spacing: 100vw;
}
small { display: block; color: var(--muted-foreground); white-space: normal }

.band {
  --tone: var(--in-store);
  display: grid;
  place-items: center;
  height: 2rem;
  background: color-mix(in srgb, var(--tone) 22%, transparent);
}
.band.pledged { --tone: var(--pledged) }
.band.first { border-start-start-radius: 1rem; border-end-start-radius: 1rem }
.band.last { border-start-end-radius: 1rem; border-end-end-radius: 1rem }
.band b {
  padding: 0.05rem 0.45rem;
  border: 2px solid var(--tone);
  border-radius: 1rem;
  background: var(--card);
}
