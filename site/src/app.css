.page { display: flex; flex-direction: column; min-height: 100dvh; }

.top { display: flex; flex-wrap: wrap; align-items: center; gap: 0.4rem 2rem; padding: 0.5rem 1rem; }
.top .row { --gap: 0.2rem; margin-left: auto; }
.top button { color: var(--ink); font-size: 1rem; font-weight: 700; }
h1 { display: flex; align-items: center; gap: 0.5rem; font-size: 1.25rem; font-weight: 900; text-transform: uppercase; }

main { display: flex; flex: 1; flex-direction: column; gap: 0.6rem; padding: 0 1rem 0.8rem; }

.stage, .controls { display: grid; gap: 0.8rem; }
.stage { flex: 1; grid-template-columns: minmax(0, 1fr) 23rem; min-height: 19rem; }
.controls { grid-template-columns: minmax(0, 1fr) minmax(0, 2fr); }

@media (max-width: 56rem) {
  .stage, .controls { grid-template-columns: minmax(0, 1fr); }
  .stage { grid-template-rows: minmax(19rem, auto) 14rem; }
}
