.toolbar {
  display: flex;
  flex-wrap: wrap;
  gap: 0.35rem;
  align-items: center;
  padding-block: 0.5rem;
}

p { flex: 1 1 19rem; margin: 0; color: var(--muted-foreground); }

@media (width > 62rem) {
  .toolbar { position: sticky; top: 0; z-index: 1; background: var(--desk); }
}
