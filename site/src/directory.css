.panel {
  display: grid;
  gap: .7rem;
  padding: 1.1rem 1rem;
  border: 1px solid var(--brass-dark);
  outline: 1px solid rgb(212 169 79 / .3);
  outline-offset: 4px;
  background: linear-gradient(160deg, #16302f, #0e2123);
}

.buttons { display: grid; grid-template-columns: repeat(4, 1fr); gap: .45rem .3rem }
.floor { display: grid; justify-items: center; align-content: start; gap: .1rem; padding: 0; background: none }

.disc {
  display: grid;
  place-items: center;
  width: 2.75rem;
  height: 2.75rem;
  border: 2px solid var(--brass);
  border-radius: 50%;
  background: radial-gradient(circle at 35% 30%, #2b4443, #0c1d1f);
  color: var(--brass-light);
  font-size: 1.05rem;
}

@media (prefers-reduced-motion: no-preference) {
  .disc { transition: box-shadow .2s }
}

.floor:hover .disc { box-shadow: 0 0 10px var(--brass) }

.floor[aria-current] .disc {
  background: radial-gradient(circle, #fff6d6, var(--brass-light));
  box-shadow: 0 0 16px rgb(243 216 142 / .7);
  color: var(--ink);
  font-weight: 700;
}

.rating { margin-top: .1rem; font-size: .68rem }
.total { text-align: center }
.missing .disc { border-style: dashed }
.caption { color: var(--brass); font-size: .62rem; letter-spacing: .1em; line-height: 1.3; text-transform: uppercase }
