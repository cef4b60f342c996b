.first-steps {
  padding: 1rem 1rem 1rem 2.5rem;
  border-radius: var(--radius);
  background: var(--saffron-wash);
}
