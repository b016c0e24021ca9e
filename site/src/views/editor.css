.sheet {
  --gutter: 3.25rem;
  --margin: 12.5rem;
  --line: 1.75rem;
  position: relative;
  padding: 2rem var(--margin) 2rem var(--gutter);
  border-radius: 3px;
  background: var(--paper);
  box-shadow: var(--paper-shadow);
}

.sheet::after {
  content: "";
  position: absolute;
  inset: 0 calc(var(--margin) - 0.6rem) 0 auto;
  border-left: 1px solid var(--rule);
}

.layers { position: relative; }

/* The two layers have to wrap alike, so nothing in the marked one may change a letter's width. */
.marked, textarea {
  font: 1.125rem / var(--line) var(--font-paper);
  font-kerning: none;
  font-variant-ligatures: none;
  letter-spacing: normal;
  white-space: pre-wrap;
  text-wrap: wrap;
  overflow-wrap: break-word;
  tab-size: 4;
}

.marked { min-height: 60vh; padding-bottom: var(--line); }

textarea {
  position: absolute;
  inset: 0;
  width: 100%;
  height: 100%;
  max-height: none;
  padding: 0;
  border: 0;
  border-radius: 0;
  outline: 0;
  box-shadow: none;
  overflow: hidden;
  resize: none;
  field-sizing: fixed;
  background: none;
  color: transparent;
  caret-color: var(--foreground);
}

textarea::placeholder { font-style: italic; opacity: 0.7; }
textarea::selection { background: #4a86e84d; color: transparent; }

.line { position: relative; min-height: var(--line); scroll-margin-block: 2rem 50vh; }

.line.selected {
  background: var(--selected);
  box-shadow: calc(-1 * var(--gutter)) 0 var(--selected), 0.6rem 0 var(--selected);
}

.line.note { background-image: linear-gradient(var(--note) 0 0); color: var(--muted-foreground); }

.label { color: var(--muted-foreground); }
.answer .label { color: var(--good); -webkit-text-stroke: 0.6px; }

mark {
  padding: 0;
  border-radius: 2px;
  background: var(--wash);
  box-shadow: 0 0 0 1px var(--wash);
  color: inherit;
}

mark.ink-decoy {
  background: none;
  box-shadow: none;
  text-decoration: underline dotted var(--ink) 2px;
  text-underline-offset: 4px;
}

/* A pencil in the gutter points at the candidate's guess. */
[data-guess]::before {
  content: "";
  position: absolute;
  top: calc(var(--line) / 2 - 4px);
  right: calc(100% + 0.4rem);
  width: calc(var(--gutter) * 0.6);
  height: 8px;
  background: linear-gradient(90deg, #e98b8b 14%, #b9bec4 0 22%, #f2b632 0 70%, #efd5ae 0 88%, #555 0);
  clip-path: polygon(0 0, 70% 0, 100% 50%, 70% 100%, 0 100%);
}

[data-guess="wrong"]::before { filter: grayscale(1); opacity: 0.6; }

.margin {
  position: absolute;
  top: 0;
  left: calc(100% + 1.2rem);
  display: flex;
  gap: 3px;
  align-items: center;
  width: calc(var(--margin) - 1.5rem);
  height: var(--line);
}

@media (max-width: 40rem) {
  .sheet { --gutter: 1.75rem; --margin: 2.75rem; --line: 1.6rem; padding-block: 1rem; }
  .marked, textarea { font-size: 1rem; }
  .margin { left: calc(100% + 1rem); gap: 1px; width: 1.5rem; }
  .tag { width: 1.1rem; height: 1.1rem; padding: 0; background: var(--ink); font-size: 0; }

  /* A dot would pass for “much longer”, so this keeps its words, on two lines. */
  .tag.ink-out-of-date {
    flex: none;
    width: 2rem;
    height: auto;
    margin-inline-start: -0.33rem;
    border-radius: 4px;
    background: var(--wash);
    font-size: 0.625rem;
    line-height: 1.15;
    text-align: center;
    white-space: normal;
  }
}
