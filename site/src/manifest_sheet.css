form { --code-min-height: 42vh; --code-max-height: 42vh; }
.verdict { min-height: 3rem; }
.usable { color: var(--go); font-weight: 700; }
.problem { color: var(--stop); }
.cart-size { display: flex; align-items: center; gap: 0.6rem; }
.cart-size input { width: 4rem; }
