@import "stet/look";

@palette { color: #23574b; gray: warm }

:root {
  --font-paper: Charter, "Bitstream Charter", "Sitka Text", Cambria, Georgia, "Liberation Serif", serif;
  --desk: light-dark(#f0ebe1, #171614);
  --paper: light-dark(#fffefa, #242220);
  --paper-shadow: 0 1px 2px #3a2c1426, 0 8px 28px #3a2c1414;
  --selected: light-dark(#f8f4ea, #2e2b28);
  --note: light-dark(#52708f1a, #9db8d61a);
  --rule: light-dark(#efc4bf, #59403d);
  --good: light-dark(#1a7048, #6fd3a0);
  --bad: light-dark(#b9302a, #ff9188);
}

@media screen {
  html, body { background: var(--desk); }
  html { scroll-padding-top: 5rem; }
}

/* Each kind of clue has a highlighter's color, and an ink that can be read on it. */
.ink-leak { --wash: light-dark(#ffd3e2, #63273f); --ink: light-dark(#9c1650, #ffc2d8); }
.ink-grammar { --wash: light-dark(#cde5ff, #1f446b); --ink: light-dark(#12508f, #b9dbff); }
.ink-echo { --wash: light-dark(#bdf0dc, #17513f); --ink: light-dark(#0b5c42, #a9edd3); }
.ink-length { --wash: light-dark(#ffeb99, #574711); --ink: light-dark(#6b5000, #ffe68a); }
.ink-caution { --wash: light-dark(#e4d7ff, #46346f); --ink: light-dark(#5a34a8, #dccbff); }
.ink-catch_all { --wash: light-dark(#ffd9b8, #633a17); --ink: light-dark(#8a3f00, #ffd0a6); }
.ink-decoy { --wash: light-dark(#eeebe4, #383531); --ink: light-dark(#67625a, #bdb7ad); }
.ink-accepted { --wash: light-dark(#e6efe8, #2d3831); --ink: light-dark(#526b5b, #a9c2b1); }
.ink-out-of-date { --wash: light-dark(#fdf0d5, #463a1d); --ink: light-dark(#7a5200, #f2d08a); }
.ink-note { --wash: var(--note); --ink: light-dark(#4c6279, #aebfd2); }
.ink-fault { --wash: light-dark(#ffe0dc, #5e211d); --ink: var(--bad); }

.tag {
  flex: 0 1 auto;
  min-width: 0;
  padding: 0 0.45rem;
  border-radius: 1rem;
  overflow: hidden;
  background: var(--wash);
  color: var(--ink);
  font: 600 0.72rem / 1.25rem var(--font-sans);
  text-overflow: ellipsis;
  white-space: nowrap;
}

.tag.ink-fault { box-shadow: inset 0 0 0 1px var(--ink); }
