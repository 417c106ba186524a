.intro { display: grid; gap: 0.75rem }
.intro .alert { border: 1px solid var(--blocked) }
.starts { display: flex; flex-wrap: wrap; gap: 0.5rem }
.starts :global(button) { flex: auto; height: auto; min-height: 2.75rem }

.week header { display: flex; align-items: baseline; justify-content: space-between; margin-block: 0.6rem 0.2rem }
.week h3 { margin: 0; font: bold 1.1rem var(--font-heading) }
.week header span { color: var(--faded-ink); font-size: 0.88rem }
.week ul { display: grid; margin: 0 -0.5rem; padding: 0; list-style: none }
.week li { margin: 0 }
.week li + li { border-top: 1px solid var(--rule) }

.week button {
  display: flex;
  align-items: center;
  gap: 0.75rem;
  width: 100%;
  padding: 0.5rem;
  border-radius: 0.5rem;
  text-align: start;
}

.week button:hover { background: var(--paper-shade) }

/* The number of spells. */
.count {
  display: grid;
  flex: none;
  place-items: center;
  width: 2.3rem;
  height: 2.3rem;
  border-radius: 50%;
  background: var(--ink);
  color: var(--gold);
  font: bold 1.1rem var(--font-heading);
}

.name { display: grid; flex: 1; line-height: 1.25 }
.name b { font: bold 1.1rem var(--font-heading) }
.name small { color: var(--faded-ink); font-size: 0.84rem }

/* On a phone, the room and its spellbook come between the two sections. */
@media (width < 60rem) {
  .intro, .week { padding: 1rem; border-radius: 1rem; background: var(--paper) }
  .intro { grid-area: intro }
  .week { grid-area: scroll; padding-block: 0.3rem }
}
