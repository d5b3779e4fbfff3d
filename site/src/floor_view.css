.floor { display: grid; grid-template-columns: minmax(0, 24fr) minmax(0, 27fr) minmax(0, 34fr); gap: 1.4rem; }
.mostly-parked { grid-template-columns: minmax(0, 12fr) minmax(0, 39fr) minmax(0, 34fr); }
.has-write-offs { grid-template-columns: minmax(0, 23fr) minmax(0, 18.5fr) minmax(0, 31.5fr) 7.4rem; gap: 1rem; }
.has-write-offs.mostly-parked { grid-template-columns: minmax(0, 11.3fr) minmax(0, 30.2fr) minmax(0, 31.5fr) 7.4rem; }

.zone { display: flex; flex-direction: column; height: 13.4rem; border-top: 0.15rem solid var(--ink); }
h2 { display: flex; align-items: baseline; gap: 0.5rem; padding: 0.25rem 0; font-size: 1.1rem; font-weight: 500; }
h2 b { font-weight: 900; }
h2 small { margin-left: auto; color: var(--running); font-size: 1rem; font-weight: 700; }
h3 { overflow: hidden; font-size: 0.85rem; font-weight: 800; line-height: 1.3rem; text-overflow: ellipsis; white-space: nowrap; }
p { padding-top: 4rem; color: var(--quiet); text-align: center; }

.contents { position: relative; flex: 1; margin: 0 -0.3rem; padding: 0.3rem; overflow-y: auto; }
ul, .carts, .racks { display: grid; gap: 0.15rem; }

li {
  display: flex;
  align-items: center;
  gap: 0.2rem;
  min-width: 0;
  height: 1.35rem;
  padding: 0 0.3rem;
  border-radius: 0.2rem;
  font-size: 0.9rem;
  font-weight: 700;
  white-space: nowrap;
}

li small { flex: none; min-width: 1rem; color: inherit; font-size: 0.75rem; font-weight: 400; }
li :global(svg) { display: block; flex: none; width: 0.85rem; height: 0.85rem; stroke-width: 3; }
.label { flex: 1; overflow: hidden; text-overflow: ellipsis; }
.harm { padding: 0.1rem; border-radius: 0.2rem; background: var(--damage); color: var(--ink); }

.truck { display: flex; flex-wrap: wrap; gap: 0.3rem; }
.truck .box {
  justify-content: center;
  min-width: 5.35rem;
  height: 1.5rem;
  border: 1px solid #a3875a;
  background: #ecdcbc;
  font-size: 0.85rem;
}

.carts { grid-template-columns: repeat(auto-fill, minmax(5.6rem, 1fr)); gap: 0.5rem; }

/* A cart is a handle and a deck, with two wheels under it. */
.cart {
  position: relative;
  display: flex;
  flex-direction: column;
  justify-content: space-between;
  min-height: 7.8rem;
  margin-bottom: 0.9rem;
  padding: 0 0 0.15rem 0.2rem;
  border: solid var(--ink);
  border-width: 0 0 0.25rem 0.2rem;
  border-bottom-left-radius: 0.4rem;
}

.cart::before, .cart::after {
  content: "";
  position: absolute;
  bottom: -1.1rem;
  width: 0.85rem;
  height: 0.85rem;
  border: 0.25rem solid var(--ink);
  border-radius: 50%;
}

.cart::before { left: 0.4rem; }
.cart::after { right: 0.5rem; }
:is(.cart, .write-offs) .box { flex-wrap: wrap; align-content: center; row-gap: 0; height: 1.9rem; line-height: 1.1; }
:is(.cart, .write-offs) :global(.tag) { order: 1; width: 100%; font-size: 0.85rem; line-height: 1; }
.cart .box { background: var(--park); }
.cart .is-called { background: var(--ink); color: white; }

.racks { grid-template-columns: repeat(auto-fill, minmax(7.4rem, 1fr)); gap: 0.5rem; }
.rack { padding: 0 0.25rem 0.25rem; border: 0.15rem solid var(--ink); border-radius: 0.35rem; background: white; }
/* A long name sends the count to a second line, which a slot has to scroll clear of. */
.rack h3 { position: sticky; top: -0.3rem; z-index: 2; display: flex; flex-wrap: wrap; justify-content: space-between; gap: 0 0.3rem; background: white; }
.rack h3 span { overflow: hidden; text-overflow: ellipsis; }
.rack h3 small { color: inherit; font-size: inherit; font-weight: 500; }
.rack .is-lit { scroll-margin-top: 2.8rem; }
.rack .box { flex-wrap: wrap; row-gap: 0; height: auto; background: var(--go); color: white; }
.rack :global(.name-or-tag) { flex: 1 1 2.4rem; }
.rack .is-running { background: var(--running); }
.gap { background: #eeece5; color: var(--quiet); }

.write-offs { display: flex; flex-direction: column; height: 13.4rem; }
.write-offs .zone { flex: auto; height: auto; min-height: 5rem; }
.write-offs .box { height: 2.2rem; }
.lost .box { outline: 0.1rem dashed var(--loss); outline-offset: -0.1rem; background: white; color: var(--loss); }
.set-aside .box { background: var(--loss); color: white; }

.stuck-mark { flex: none; border-radius: 50%; background: white; color: var(--stop); }
.truck .is-stuck { gap: 0.1rem; padding: 0 0.05rem; }
.stuck-total { display: flex; align-items: center; gap: 0.3rem; padding: 0.2rem 0 0; color: var(--stop); font-weight: 800; }
.stuck-total :global(svg) { display: block; stroke-width: 3; }

.is-lit { scroll-margin: 1.5rem; z-index: 1; box-shadow: 0 0 0 1px white, 0 0 0 0.25rem var(--ink); }

@media (max-width: 56rem) {
  .floor, .has-write-offs, .has-write-offs.mostly-parked { grid-template-columns: minmax(0, 1fr); }
  .zone, .write-offs { height: auto; }
  p { padding: 0.5rem; }
}
