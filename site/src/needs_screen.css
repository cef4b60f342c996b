.banner {
  display: grid;
  justify-content: start;
  gap: 0.75rem;
  margin-bottom: 1rem;
  padding: 1.75rem 8rem 1.75rem 2rem;
  border-radius: 1rem;
  background:
    radial-gradient(circle at 100% 0, var(--saffron) 5rem, #fff2 5.05rem 7.5rem, #0000 7.55rem),
    var(--navy);
  color: white;
}
.banner h1 { font-size: 2.25rem; line-height: 1.15 }
.banner p { max-width: none; color: #dfe6fa }
.drop-off { display: flex; gap: 0.5rem; font-size: 0.9rem; white-space: pre-line }
.drop-off :global(svg) { flex: none; margin-top: 0.15em; color: var(--saffron) }

.needs { display: grid; grid-template-columns: minmax(0, 1fr) 16rem; gap: 2rem; align-items: start }
.needs > :only-child { grid-column: 1 / -1 }

.enough { display: grid; gap: 0.5rem }
.enough ul { display: grid; gap: 0.5rem; margin: 0.25rem 0 0; padding: 0; list-style: none }
.enough li { display: flex; gap: 0.5rem; margin: 0 }
.enough small { display: block; color: var(--muted-foreground) }
.enough :global(svg) { flex: none; margin-top: 0.2em; color: var(--in-store) }

@media (max-width: 48rem) {
  .banner { padding: 1.25rem; background: var(--navy) }
  .banner h1 { font-size: 1.65rem }
  .needs { grid-template-columns: minmax(0, 1fr) }
}

@media print {
  .banner { padding: 0; background: none }
  .banner, .banner p { color: black }
}
