.spellbook { display: grid; gap: 0.6rem; container-type: inline-size }

.spellbook :global([role="tablist"]) {
  display: flex;
  flex-wrap: wrap;
  justify-content: center;
  gap: 0.35rem;
  overflow: visible;
  border: 0;
  box-shadow: none;
}

.spellbook :global([role="tab"]) {
  display: grid;
  flex: 1 1 3.3rem;
  justify-items: center;
  justify-content: center;
  gap: 0;
  max-width: 7rem;
  height: auto;
  margin: 0;
  padding: 0.25rem 0.1rem;
  border: 2px solid transparent;
  border-radius: 0.7rem;
  background: var(--tile);
  color: var(--foreground);
  font-size: 0.8rem;
  text-transform: capitalize;
  --picture-size: 2.7rem;
}

.spellbook :global([role="tab"]:hover) { border-color: var(--gold) }

.spellbook :global([role="tablist"] [aria-selected="true"]) {
  border-color: var(--gold);
  background: var(--paper);
  color: var(--ink);
  box-shadow: none;
}

/* A spell and its opposite share a column, or a row on a phone. */
.spells {
  display: grid;
  grid-auto-flow: column;
  grid-template-rows: 1fr 1fr;
  grid-auto-columns: minmax(0, 15rem);
  justify-content: center;
  gap: 0.4rem;
  margin: 0;
  padding: 0;
}

.spellbook .spells button {
  justify-content: start;
  gap: 0.5rem;
  height: auto;
  padding: 0.2rem 0.5rem;
  border: 0;
  background: var(--paper);
  color: var(--ink);
  font-size: 0.88rem;
  line-height: 1.15;
  text-align: start;
  white-space: normal;
}

.spellbook .spells button:hover { background: #fffaf0; box-shadow: 0 0 0 2px var(--gold) }
.spells button:active { translate: 0 1px }

.emblem { position: relative; flex: none }

.arrow {
  position: absolute;
  inset: 0 -0.2rem auto auto;
  width: 1.15rem;
  height: 1.15rem;
  padding: 2px;
  border-radius: 50%;
  background: var(--ink);
  color: var(--paper);
  stroke-width: 3.5;
}

.arrow.out { background: var(--gold); color: var(--ink) }

@container (width < 44rem) {
  .spellbook :global([role="tab"]) { font-size: 0.74rem; --picture-size: 2.1rem }
  .spellbook .spells button { gap: 0.35rem; min-height: 2.8rem; padding-inline: 0.3rem; font-size: 0.8rem; --picture-size: 1.9rem }
}

@container (width < 34rem) {
  .spellbook :global([role="tab"]) { flex-basis: 17% }
  .spells { grid-auto-flow: row; grid-template: none / 1fr 1fr }
  .spellbook .spells button { font-size: 0.86rem; --picture-size: 2.3rem }
}
