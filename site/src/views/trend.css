.trend {
  display: flex;
  grid-column: 1 / -1;
  gap: 0.75rem;
  align-items: end;
  height: 3.2rem;
  border-bottom: 1px solid #ffffff40;
}

ol { display: flex; gap: 4px; align-items: end; min-width: 0; margin: 0; padding: 0; list-style: none; }
li { width: 2.4rem; min-width: 0; margin: 0; color: var(--faint-chalk); font-size: 0.72rem; text-align: center; }
li span { display: block; min-height: 2px; border-radius: 3px 3px 0 0; background: #ffffff40; }
li:last-child { color: var(--yellow-chalk); font-weight: 700; }
li:last-child span { background: var(--yellow-chalk); }
p { margin: 0 0 0.4rem; font-size: 0.85rem; }

@media (max-width: 62rem) {
  .trend { display: none; }
}
