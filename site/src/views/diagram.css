.diagram {
  flex: 1 1 0;
  min-height: 7rem;
  margin-inline: -0.6rem;
  padding-inline: 0.3rem;
  overflow-y: auto;

  /* The threads crowd together when there are many, to leave room for the words. */
  --gap: clamp(1.35rem, 11rem / var(--threads), 3.2rem);
}

.undone { --mark: var(--undone) }
.blocked, .mistake { --mark: var(--blocked) }
.mistimed { --mark: #a35a00 }
.spoiled { --mark: #1f6aa5 }
.missing { --mark: #6b3fa0 }

.spools { position: sticky; top: 0; z-index: 1; display: flex; padding: 0.3rem 0 0.1rem; background: var(--paper) }
.spools span { display: flex; flex: none; flex-direction: column; align-items: center; width: var(--gap); --picture-size: calc(var(--gap) - 0.5rem) }

/* Every other picture drops to a second row, and the threads of the first row pass between them. */
.staggered span { --picture-size: min(2 * var(--gap) - 0.9rem, 2.1rem) }
.staggered span:nth-child(even) { padding-top: calc(var(--picture-size) + 0.3rem) }
.staggered span:nth-child(odd)::after { content: ""; flex: 1; width: 1.5px; background: currentColor; opacity: 0.3 }

/* A row that's scrolled to stops short of the pictures. */
.diagram:has(.staggered) { scroll-padding-top: 4.5rem }

ol, ul { margin: 0; padding: 0; list-style: none }
li { margin: 0 }

.steps li, .extras li { position: relative; display: flex; gap: 0.5rem; border-radius: 0.5rem }
.steps li { min-height: min(24rem / var(--steps), 4.4rem) }
.steps li:not(.undone) { background: color-mix(in srgb, var(--mark) 9%, transparent) }

.steps li[aria-current] { background: var(--gold) }
.replay { flex: none; align-self: center; margin-inline-start: -0.5rem; color: var(--faded-ink) }

.strip { position: relative; flex: none; width: calc(var(--threads) * var(--gap)) }
.strip > svg { position: absolute; inset: 0; width: 100%; height: 100%; overflow: visible }
.strip line { stroke-width: 1.5; opacity: 0.3 }
.strip .taut { stroke-width: 5; opacity: 1 }
.strip .bridge { stroke: var(--ink); stroke-width: 2.5; opacity: 1 }
.hitch { stroke: var(--ink); stroke-width: 2 }
.knot { overflow: visible }

.disc { fill: var(--mark); stroke: var(--paper); stroke-width: 1.5 }
.glyph { fill: none; stroke: white; stroke-width: 2.2; stroke-linecap: round; stroke-linejoin: round }
.missing .disc { fill: white; stroke: var(--mark); stroke-width: 2; stroke-dasharray: 4 2.3 }
.missing .glyph { stroke: var(--mark); stroke-width: 2 }

.note { display: grid; flex: 1; align-content: center; min-height: 2.6rem; padding: 0.25rem 0.2rem; line-height: 1.15 }
.note b { font-size: 0.92rem; font-weight: 600 }
.note small { color: var(--mark, var(--faded-ink)); font-size: 0.8rem }

h3 { margin: 0.7rem 0.3rem 0.1rem; padding-top: 0.6rem; border-top: 1px solid var(--rule); font: bold 1.1rem var(--font-heading) }

.key {
  display: flex;
  flex-wrap: wrap;
  justify-content: space-between;
  gap: 0.2rem 0.3rem;
  padding-block: 0.4rem;
  border-block: 1px solid var(--rule);
  font-size: 0.76rem;
}

.key li { display: flex; align-items: center; gap: 0.2rem }
.key svg { width: 1.05rem; height: 1.05rem }

@media (width < 60rem) {
  .diagram { flex: none; overflow: visible; --gap: clamp(1.25rem, 9rem / var(--threads), 2.2rem) }
  .spools { position: static; background: none }
}

/* With large text, the threads keep to a share of the paper, and each button goes under its words. */
@media (width < 22rem) {
  .diagram { margin-inline: -1rem; padding-inline: 0.4rem; --gap: min(0.57 * (100vw - 2rem) / var(--threads), 2.2rem) }
  .staggered span { --picture-size: min(2 * var(--gap) - 0.3rem, 1.75rem) }
  .steps li { display: grid; grid-template: 1fr auto / auto minmax(0, 1fr); gap: 0 0.15rem }
  .strip { grid-row: span 2 }
  .steps .replay { justify-self: start; margin: 0 0 0.4rem }
  .note { overflow-wrap: anywhere }
}
