.help {
  box-sizing: border-box;
  width: min(56rem, 100vw - 1.5rem);
  max-width: none;
  border: 1px solid var(--brass);
  border-radius: 0;
  background: #102627;
  color: var(--cream);
}

.help[open] { display: grid; gap: 1rem }
.help > * { margin: 0 }
header { display: flex; align-items: center; justify-content: space-between }
h2, h3 { color: var(--brass-light); font: 400 1.8rem var(--font-heading) }
h3 { font-size: 1.3rem }

.lessons { display: grid; grid-template-columns: repeat(auto-fit, minmax(14rem, 1fr)); gap: 1.4rem }
.lessons section { display: grid; align-content: start; gap: .3rem }
.lessons svg { width: 100%; height: 11rem }
.lessons p { color: var(--cream-dim) }

.keys {
  display: grid;
  grid-template-columns: repeat(4, 1fr);
  gap: 0 1.6rem;
  margin: 0;
  padding-top: .8rem;
  border-top: 1px solid var(--brass-dark);
}
