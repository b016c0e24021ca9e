p { margin: 0; }
.section { margin-top: 1.25rem; break-inside: avoid; }
.note, .option { white-space: pre-wrap; }

.option { display: flex; margin-inline-start: 1.25rem; }
.option b { flex: 0 0 1.6rem; }
.option span { min-width: 0; }
.right { font-weight: 700; }
.right small { margin-inline-start: 0.4rem; color: var(--good); font: 600 0.78rem var(--font-sans); }

/* Browsers print no backgrounds, so these are set apart by rules and type. */
.note { margin-block: 0.15rem; margin-inline-start: 2.85rem; padding-inline-start: 0.6rem; border-inline-start: 2px solid var(--muted-foreground); font-size: 0.95rem; font-style: italic; }
.findings { margin-top: 0.5rem; padding: 0.35rem 0.6rem; border: 1px solid var(--border); font: 0.82rem / 1.6 var(--font-sans); }
.standing { padding-inline: 0.4rem; border: 1px solid; border-radius: 1rem; white-space: nowrap; }
strong.standing { color: var(--bad); }
.note .standing { font: 700 0.82rem var(--font-sans); }
