.sign {
  display: grid;
  grid-template: auto minmax(6rem, 1fr) auto / minmax(0, 1fr);
  padding: 1.2rem 1.8rem;
  border-radius: 1rem;
  /* The line inside the edge is borrowed from road signs. */
  outline: 0.2rem solid currentColor;
  outline-offset: -0.55rem;
}

.tone-plain { background: var(--ink); color: white; }
.tone-go { background: var(--go); color: white; }
.tone-park { background: var(--park); color: var(--ink); }
.tone-stop { background: var(--stop); color: white; }
.tone-running { background: var(--running); color: white; }
.tone-damage { background: var(--damage); color: var(--ink); }
.tone-loss { background: var(--loss); color: white; }

header {
  display: flex;
  flex-wrap: wrap;
  justify-content: space-between;
  gap: 0 2rem;
  font-size: 2rem;
  line-height: 1.2;
}

.lead { display: flex; align-items: center; gap: 0.6rem; font-weight: 800; }
.lead :global(svg) { width: 1.15em; height: 1.15em; }
.subject, .note { overflow-wrap: anywhere; }
.subject strong { margin-right: 0.3em; font-weight: 800; }

.face { container-type: size; display: grid; place-content: center; }

@media (prefers-reduced-motion: no-preference) {
  .face { animation: arrive 120ms ease-out; }
}

@keyframes arrive {
  from { scale: 0.88; }
}

.headline {
  display: flex;
  gap: 0.35em;
  font-size: min(112cqh, 145cqw / var(--letters));
  font-weight: 900;
  line-height: 0.85;
  text-transform: uppercase;
  white-space: nowrap;
}

.headline small { color: inherit; font-size: 0.32em; font-weight: 800; }
.words { font-size: min(1em, 80cqh); }
/* note_length.stet counts on this size and weight. */
.note { min-height: 1.25em; font-size: 1.5rem; font-weight: 600; line-height: 1.25; text-align: center; }
