.page { max-width: 82rem; margin-inline: auto; padding: 0 1.5rem 3rem; }

.masthead {
  display: flex;
  flex-wrap: wrap;
  gap: 0.5rem 2rem;
  align-items: center;
  justify-content: space-between;
  padding-block: 1.1rem 0.4rem;
}

h1 { margin: 0; font: 700 1.7rem / 1.2 var(--font-paper); letter-spacing: -0.01em; }
h1 mark { padding-inline: 0.15em; border-radius: 0.2em 0.5em; background: var(--wash); color: inherit; }

.stage { margin: 0; padding: 0; }
.desk { display: grid; grid-template-columns: minmax(0, 1fr) 25rem; gap: 1.75rem; align-items: start; }

aside {
  position: sticky;
  top: 0;
  padding-top: 0.5rem;
  display: flex;
  flex-direction: column;
  gap: 0.75rem;
  max-height: calc(100dvh - 5rem);
}

@media (max-width: 62rem) {
  .page { padding-inline: 0.6rem; }
  h1 { font-size: 1.35rem; }
  .masthead { padding-bottom: 0.75rem; }
  aside { display: contents; }
  .desk { display: flex; flex-direction: column; align-items: stretch; gap: 0.75rem; }
}

@media print {
  .page { padding: 0; }
  .masthead { display: none; }
}
