.room { max-width: 48rem; margin: 0.75rem auto 0; }

.controls { display: flex; flex-wrap: wrap; gap: 0.6rem; justify-content: space-between; margin-bottom: 1rem; }
.segmented { flex-wrap: wrap; max-width: 100%; background: #8882; }
.controls p { flex-basis: 100%; margin: 0; color: var(--muted-foreground); }
.controls .copying { color: var(--foreground); font-weight: 600; }

.printed { --row-background: var(--paper); font: 1.08rem / 1.5 var(--font-paper); overflow-wrap: break-word; tab-size: 4; }
.faults > p { margin-block: 0.75rem 0; }
.printed .link { font: inherit; }
h2 { margin: 0; font: 700 1.4rem / 1.3 var(--font-paper); }

header { display: flex; gap: 1.5rem; align-items: baseline; justify-content: space-between; margin-bottom: 1.75rem; font-size: 0.9rem; }
.name { flex: 1; max-width: 20rem; border-bottom: 1px solid; }

h2.heading, .option { white-space: pre-wrap; }
.question + .heading { margin-top: 1.5em; }

.question { margin-top: 1.25rem; break-inside: avoid; }
.stem { margin: 0 0 0.25rem; }
.option { display: flex; margin: 0 0 0 1.25rem; }
.option b { flex: 0 0 1.6rem; }

@media screen {
  .printed {
    padding: clamp(1rem, 5vw, 3.5rem);
    border-radius: 3px;
    background: var(--paper);
    box-shadow: var(--paper-shadow);
  }
}

@media print {
  .controls { display: none; }
}
