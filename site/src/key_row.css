.keys { display: grid; grid-template-columns: repeat(auto-fit, minmax(9rem, 1fr)); gap: 0.4rem; }

button {
  display: flex;
  align-items: center;
  justify-content: start;
  gap: 0.45rem;
  min-height: 3.55rem;
  padding: 0 0.2rem 0 0.45rem;
  border: 1px solid var(--faint);
  border-radius: 0.7rem;
  color: var(--quiet);
  font-size: 1.2rem;
  line-height: 1;
  text-align: left;
}

span { min-width: 0; }
small { display: block; overflow: hidden; color: inherit; font-size: 1rem; line-height: 1.15; text-overflow: ellipsis; white-space: nowrap; }
b { display: block; font-size: 1rem; }

button :global(kbd kbd) {
  display: grid;
  place-content: center;
  width: 2.3rem;
  height: 2.6rem;
  border: 0;
  border-radius: 0.45rem;
  box-shadow: inset 0 -0.2rem rgb(0 0 0 / 0.25);
  background: #e2ded3;
  color: var(--quiet);
  font: 900 1.7rem system-ui, sans-serif;
}

.is-live { border-color: var(--ink); background: white; color: var(--ink); }
.is-live :global(kbd kbd) { background: var(--cap, var(--ink)); color: var(--on-cap, white); }
.key-send_in { --cap: var(--go); }
.key-mark_running { --cap: var(--running); }
.key-record_damage { --cap: var(--damage); --on-cap: var(--ink); }
.key-write_off, .key-put_back { --cap: var(--loss); }
.key-write_off :global(kbd kbd) { font-size: 1.2rem; }
.key-put_back :global(kbd kbd) { font-size: 1rem; }
