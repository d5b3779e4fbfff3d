.entry {
  display: flex;
  align-items: center;
  gap: 0.6rem;
  padding: 0 0.7rem;
  border: 0.2rem solid var(--faint);
  border-radius: 0.7rem;
  background: white;
}

.entry:focus-within { border-color: var(--ink); }
label { font-size: 1.1rem; font-weight: 800; text-transform: uppercase; }

input {
  flex: 1;
  width: 0;
  height: 3.6rem;
  padding: 0;
  border: 0;
  outline: 0;
  box-shadow: none;
  background: none;
  font: 800 2.8rem var(--font-tags);
  text-transform: uppercase;
}

.preview { max-width: 42%; overflow: hidden; font-size: 1.4rem; text-overflow: ellipsis; white-space: nowrap; }
