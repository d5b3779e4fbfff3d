.called {
  display: flex;
  flex-direction: column;
  contain: size;
  overflow: hidden;
  border: 0.2rem solid var(--faint);
  border-radius: 1rem;
  background: white;
}

.has-calls { border-color: var(--ink); }
h2 { display: flex; align-items: center; gap: 0.6rem; padding: 0.6rem 1rem; font-size: 1.4rem; font-weight: 800; }
h2 b { margin-left: auto; }
.has-calls h2 { background: var(--ink); color: white; }
p { margin: auto 2rem; color: var(--quiet); font-size: 1.2rem; text-align: center; }

ol { overflow-y: auto; }

li {
  display: grid;
  grid-template: "name cart" "tag cart" / minmax(0, 1fr) auto;
  align-items: center;
  gap: 0 0.6rem;
  padding: 0.45rem 1rem;
  border-bottom: 1px solid var(--faint);
  font-size: 1.6rem;
  line-height: 1.1;
}

li strong { grid-area: name; line-height: 1.2; overflow-wrap: anywhere; }
li small { grid-area: tag; color: inherit; font-size: 1rem; line-height: 1.2; }
li b { grid-area: cart; padding: 0.3rem 0.6rem; border-radius: 0.4rem; background: var(--park); color: var(--ink); }
.next { background: var(--go); color: white; font-size: 2.1rem; }

.has-long-name { grid-template-areas: "name name" "tag cart"; padding-block: 0.3rem; }
.has-long-name strong { font-size: 1.55rem; }
.has-long-name b { padding-block: 0; }
