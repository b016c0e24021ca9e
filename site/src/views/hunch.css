.hunch { width: 100%; height: auto; overflow: visible; transform-origin: 50% 70%; }
.hunch, .hunch * { transition: all 0.4s ease; }
.feature { fill: none; stroke: #33291a; stroke-width: 2.5; stroke-linecap: round; }
.sweat { opacity: 0; }

.smug { rotate: -7deg; }
.smug .pupil { translate: -2.5px 0; }
.uneasy .pupil { translate: 2px -1px; }
.uneasy .sweat, .stumped .sweat { opacity: 1; }
.stumped { rotate: 11deg; }
.stumped .pupil { translate: 0 2.5px; }

@media (prefers-reduced-motion: reduce) {
  .hunch, .hunch * { transition: none; }
}
