.ending {
  position: absolute;
  inset: 50% auto auto 50%;
  translate: -50% -50%;
  display: grid;
  justify-items: center;
  gap: .7rem;
  box-sizing: border-box;
  width: min(23rem, 92%);
  padding: 1.7rem 1.4rem;
  border: 1px solid var(--brass);
  outline: 1px solid var(--brass-dark);
  outline-offset: -7px;
  background: linear-gradient(160deg, #183635, var(--night));
  box-shadow: 0 1rem 3rem rgb(0 0 0 / .55);
  text-align: center;
  text-wrap: balance;
}

@media (prefers-reduced-motion: no-preference) {
  .ending { animation: arrive .35s ease-out }
}

@keyframes arrive { from { opacity: 0; scale: .9 } }

.rating { font-size: 2.4rem }
h3 { color: var(--brass-light); font: 400 1.7rem var(--font-heading) }
p { color: var(--cream-dim) }
.top { flex-basis: 100% }
.choices { display: flex; flex-wrap: wrap; justify-content: center; gap: .6rem; margin-top: .3rem }
