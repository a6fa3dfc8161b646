.drafting {
  display: grid;
  grid-template: auto auto minmax(16rem, 1fr) auto auto / minmax(0, 1fr);
  gap: .6rem;
}

header { display: grid; gap: .15rem }
.controls { flex-wrap: wrap }
.paper { position: relative; outline: none }
.tools { display: flex; flex-wrap: wrap; justify-content: center; gap: .35rem }

.tool {
  display: grid;
  place-items: center;
  width: 2.9rem;
  height: 2.9rem;
  padding: .15rem;
  border-radius: .4rem;
  background: #cfc5ab;
  color: var(--ink);
}

.tool:hover { background: var(--cream) }
.tool[aria-pressed="true"] { background: #fff; box-shadow: 0 0 0 3px #ff9d1c }

@media (max-width: 760px) {
  .drafting { grid-template-rows: auto auto min(72vw, 56dvh) auto auto }
  .controls button { flex-basis: 30% }
  .tools { display: grid; grid-template-columns: repeat(7, auto) }
  .tool { width: min(2.9rem, 11.3vw); height: min(2.9rem, 11.3vw) }
}
