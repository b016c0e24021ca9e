.answers {
  min-height: 0;
  border-radius: 0.75rem;
  overflow-y: auto;
  background: var(--paper);
  box-shadow: var(--paper-shadow);
}

h2 {
  margin: 0;
  padding: 0.8rem 1rem 0.6rem;
  color: var(--muted-foreground);
  font: 700 0.72rem var(--font-sans);
  letter-spacing: 0.08em;
  text-transform: uppercase;
}

ol { margin: 0; padding: 0; outline: 0; list-style: none; }
li { margin: 0; border-top: 1px solid var(--desk); }
li.open { background: var(--selected); }
p { margin: 0; }
.nothing { padding: 0 1rem 1rem; color: var(--muted-foreground); }

.summary { display: flex; gap: 0.6rem; align-items: center; width: 100%; padding: 0.45rem 1rem 0.45rem 0.6rem; border-radius: 0; outline-offset: -2px; }
.summary:hover { background: var(--selected); }
.place { min-width: 1.5rem; font: 700 1rem var(--font-paper); text-align: end; }

.bubbles { display: flex; flex-wrap: wrap; gap: 3px; }

.bubbles span {
  width: 1.4rem;
  border: 1px solid var(--rule);
  border-radius: 50%;
  color: var(--muted-foreground);
  font: 0.68rem / calc(1.4rem - 2px) var(--font-sans);
  text-align: center;
  transition: background 0.3s;
}

.bubbles .filled { border-color: transparent; background: var(--foreground); color: var(--paper); font-weight: 700; }

.verdict { display: flex; gap: 0.5rem; align-items: center; margin-inline-start: auto; color: var(--muted-foreground); font-size: 0.78rem; }
.is-right .verdict, .is-unmarked .verdict { color: var(--bad); }

.explanation { display: grid; gap: 0.6rem; justify-items: start; padding: 0.2rem 1rem 0.9rem 2.7rem; overflow-wrap: anywhere; }
.reason { padding-inline-start: 0.65rem; border-inline-start: 4px solid var(--wash); }
.reason p { font: italic 1.02rem / 1.3 var(--font-paper); }
.reason b { color: var(--ink); }
.reason small { display: block; margin-top: 0.15rem; color: var(--muted-foreground); font-size: 0.8rem; line-height: 1.35; }
.reason button { margin-top: 0.35rem; }
.reason.ink-accepted p { color: var(--muted-foreground); }

/* On a narrow screen, the sheet is a tray under the paper. */
@media (max-width: 62rem) {
  .answers {
    position: sticky;
    bottom: 0;
    max-height: min(13rem, 30dvh);
    border-radius: 0.75rem 0.75rem 0 0;
    box-shadow: 0 -2px 14px #0004;
  }
}
