.board {
  --chalk: #f6f3e8;
  --faint-chalk: #b9d0c6;
  --yellow-chalk: #ffd866;
  display: grid;
  flex: none;
  grid-template-columns: 4.25rem 1fr;
  gap: 0.5rem 1.1rem;
  align-items: center;
  padding: 1rem 1.25rem;
  border-radius: 0.75rem;
  background: radial-gradient(120% 130% at 15% 0, #2d5c4f, #1b3c34);
  box-shadow: var(--paper-shadow);
  color: var(--chalk);
}

h2, p { margin: 0; }
h2 { color: var(--faint-chalk); font: 600 0.85rem / 1.3 var(--font-sans); }

.tally { display: flex; flex-wrap: wrap; gap: 0 0.75rem; align-items: baseline; }
.accepted { color: var(--faint-chalk); font-size: 0.85rem; }
.score { font: 1.4rem / 1.1 var(--font-paper); }
.score b { display: inline-block; color: var(--yellow-chalk); font-size: 3.25rem; }
.remark { font: italic 1.05rem var(--font-paper); }
.small-print, .unmarked { grid-column: 1 / -1; color: var(--faint-chalk); font-size: 0.78rem; }
.unmarked { color: #ffb9b0; font-weight: 600; }

@media (prefers-reduced-motion: no-preference) {
  .score b { animation: drop 0.35s ease-out; }
}

@keyframes drop {
  from { opacity: 0; translate: 0 -0.3em; }
}

/* On a narrow screen, the score stays in sight as a strip above the paper. */
@media (max-width: 62rem) {
  .board {
    position: sticky;
    top: 0.25rem;
    z-index: 2;
    order: -1;
    grid-template-columns: 2rem 1fr;
    row-gap: 0;
    padding: 0.4rem 1rem;
  }

  .score { font-size: 1.1rem; }
  .score b { font-size: 1.75rem; }
  .remark, .small-print { display: none; }
}
