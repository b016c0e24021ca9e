.toolbar {
  display: flex;
  flex-wrap: wrap;
  gap: 0.35rem;
  align-items: center;
  padding-block: 0.5rem;
}

p { flex: 1 1 19rem; margin: 0; color: var(--muted-foreground); }
.shuffle { margin-inline-start: auto; background: var(--paper); box-shadow: 0 1px 2px #0003; }

@media (width > 62rem) {
  .toolbar {
    position: sticky;
    top: 0;
    z-index: 1;
    margin-inline: -1.25rem;
    padding-inline: 1.25rem;
    background: var(--desk);
  }
}

@media (max-width: 40rem) {
  p { flex-basis: 100%; }
  .toolbar { padding-top: 0; }
}
