form { --code-min-height: 42vh; --code-max-height: 42vh; }
/* The field draws its text under a clear textarea, which has to stay clear when it is selected. */
form :global(textarea::selection) { background: rgb(0 107 53 / 0.18); color: transparent; }
.example { white-space: nowrap; }
.verdict { min-height: 3rem; }
.usable { color: var(--go); font-weight: 700; }
.problem { color: var(--stop); }
.cart-size { display: flex; align-items: center; gap: 0.6rem; }
.cart-size input { width: 4rem; }
