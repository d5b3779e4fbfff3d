.stats { grid-template-columns: repeat(auto-fit, minmax(7rem, 1fr)); gap: 1rem; }
.stats dd { font-size: 1.5rem; white-space: nowrap; }

section { padding-left: 0.9rem; border-left: 0.35rem solid var(--stop); }
.damaged { border-color: var(--damage); }
.set-aside { border-color: var(--loss); }
h3 { font-size: 1.1rem; font-weight: 800; }
ul { columns: 14rem; }

.signatures { display: flex; gap: 3rem; padding-top: 3.5rem; break-inside: avoid; }
.signatures p { flex: 1; border-top: 1px solid var(--ink); }

@media screen {
  .inventory { max-height: 42vh; }
}

@media print {
  .buttons { display: none; }
}
