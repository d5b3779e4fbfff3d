.stats { grid-template-columns: repeat(auto-fit, minmax(7rem, 1fr)); gap: 1rem; }
.stats dd { font-size: 1.5rem; white-space: nowrap; }

section { padding-left: 0.9rem; border-left: 0.35rem solid var(--stop); }
.damaged { border-color: var(--damage); }
.set-aside { border-color: var(--loss); }
h3 { font-size: 1.1rem; font-weight: 800; }
ul { columns: 14rem; }

.signatures { display: flex; gap: 3rem; padding-top: 3.5rem; break-inside: avoid; }
.signatures p { flex: 1; border-top: 1px solid var(--ink); }

@media screen {
  .inventory { max-height: 42vh; }
  /* The columns share the width equally, so the condition gives up some of its share to the dates. */
  .has-dates :global(th:nth-child(5)) { width: 7rem; }
}

@media print {
  .buttons { display: none; }
  /* Paper can't be widened, so smaller type and a date above its time make the room. */
  .has-dates :global(:is(th, td)) { font-size: 0.8rem; }
  .has-dates :global(th:is(:nth-child(4), :nth-child(6))) { width: 7.5rem; }
}
