.prompt { display: grid; justify-items: center; gap: 0.8rem; padding-block: 0.8rem; text-align: center }

.progress { display: flex; align-items: center; gap: 1rem; padding: 0.8rem 0.5rem; white-space: nowrap }
.progress progress { flex: 1; min-width: 0; background: var(--tile) }
.progress progress::-webkit-progress-bar { background: none }
.progress progress::-webkit-progress-value { background: var(--gold); transition: none }
.progress progress::-moz-progress-bar { background: var(--gold) }

.ink { display: grid; margin: 0; padding: 0; list-style: none }

.ink li {
  display: flex;
  align-items: center;
  gap: 0.6rem;
  height: 2.75rem;
  margin: 0;
  border-bottom: 1px solid var(--rule);
  font: 1.1rem var(--font-heading);
}

.smudge { width: 55%; height: 0.6rem; margin-inline-start: 3rem; background: var(--ink); filter: blur(5px); opacity: 0.16 }
.ink li:nth-child(3n) .smudge { width: 38% }
.ink li:nth-child(3n + 1) .smudge { width: 46% }

@media (prefers-reduced-motion: no-preference) {
  .smudge { animation: vanish 1.5s ease-out }
}

@keyframes vanish { from { filter: blur(2px); opacity: 0.6 } }
