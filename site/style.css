@import "stet/look";

@palette { color: #6b3fa0; gray: warm }

:root {
  --night: #241a33;
  --tile: #554470;
  --paper: #fbf1dc;
  --paper-shade: #f1e1c0;
  --rule: #e3d0ab;
  --faded-ink: #6d5a68;
  --ink: #3b2a3f;
  --gold: #f7c95c;
  --undone: #1f7a4d;
  --blocked: #c2281c;
  --radius: 0.6rem;
  --font-heading: "Iowan Old Style", "Palatino Linotype", Palatino, Georgia, "Liberation Serif", serif;
}

body { background: var(--night) }

.page {
  min-height: 100dvh;
  padding: 0 1rem 1rem;
  background: radial-gradient(ellipse at 35% 25%, #3a2a52, var(--night) 70%);

  /* The room is as wide as it can be while the spellbook still fits under it. */
  --room-width: clamp(36rem, (100dvh - 19.5rem) * 960 / 560, 66rem);
  --scroll-width: clamp(23rem, 36vw, 30rem);
}

.page > header, .page > main { max-width: calc(var(--room-width) + var(--scroll-width) + 1.25rem); margin-inline: auto }
.page > header { display: flex; align-items: center; gap: 0.25rem; min-height: 3.5rem }
.page > header h1 { margin: 0 auto 0 0; color: var(--paper); font-size: 1.6rem; font-style: italic }
.page > header button { background: none; color: var(--paper) }
.page > header button:hover { background: var(--tile) }

.page > main {
  display: grid;
  grid-template: "theater scroll" auto "controls scroll" 1fr / minmax(0, 1fr) var(--scroll-width);
  gap: 0.75rem 1.25rem;
}

.theater { grid-area: theater; overflow: hidden; border-radius: 1rem; background: #17101f; box-shadow: 0 0.5rem 2rem #0006 }
.controls { grid-area: controls; min-height: 11.4rem; outline: 0 }

/* The scroll takes its height from the room and the controls, however much is written on it. */
.scroll {
  grid-area: scroll;
  display: flex;
  flex-direction: column;
  gap: 0.75rem;
  contain: size;
  overflow-y: auto;
  padding: 1.25rem 1.4rem;
  border-radius: 1rem;
  outline: 0;
  background: var(--paper);
  color: var(--ink);
  box-shadow: 0 0.5rem 2rem #0006;
}

.scroll > * { flex: none }
.page :is(h2, p, hgroup) { margin: 0 }
.page h2 { font: bold 1.55rem / 1.2 var(--font-heading) }
.scroll hgroup p { margin-top: 0.2rem; color: var(--faded-ink); font-size: 0.9rem }

.number-tag { flex: none; min-width: 1.3rem; color: var(--faded-ink); font: italic 1rem var(--font-heading); text-align: end }

button.grand { height: auto; padding: 0.7rem 1.4rem; font-size: 1.05rem; font-weight: 600 }
.scroll button.quiet { background: var(--paper-shade); color: var(--ink) }
.scroll button.quiet:enabled:hover { background: var(--rule) }
.controls button { border-color: transparent; background: var(--tile) }
.controls button:hover { background: #675489 }
.controls button.gold { border-color: transparent; background: var(--gold); color: var(--ink) }
.controls button.gold:hover { background: #ffdc85 }

.scene { display: block; width: 100% }
.scene .twinkle { opacity: 0 }
.can-pick .thing { cursor: pointer }

.caption {
  min-height: 2.9rem;
  padding: 0.3rem 1rem;
  align-content: center;
  color: var(--paper);
  font: 1.2rem / 1.2 var(--font-heading);
  text-align: center;
}

.caption strong { color: #ff9f92 }
.all-done { padding: 0.3rem 1rem; background: var(--gold); color: var(--ink); font: bold 1.02rem / 1.2 var(--font-heading); text-align: center }

@media (width < 60rem) {
  .page { padding-inline: 0.6rem }
  .page > header, .page > main { max-width: 44rem }
  .page > header h1 { font-size: 1.25rem }
  .page > main { grid-template: "theater" "controls" "scroll" / minmax(0, 1fr) }
  .page > main.at-home { grid-template-areas: "intro" "theater" "controls" "scroll" }
  .at-home .scroll { display: contents }
  .controls { min-height: 0 }

  /* On a phone that's on its side, the room shrinks to keep its caption in view. */
  .theater { justify-self: center; width: min(100%, max(20rem, (100dvh - 7.5rem) * 960 / 560)) }
  .scroll { contain: none; overflow: visible; padding: 1rem }
  .caption { min-height: 3.1rem; font-size: 1.02rem }
}

/* The drawings, which are used both in the room and on buttons. */
.bubble .picture { --picture-size: 76px }
.picture { display: block; flex: none; width: var(--picture-size, 2.5rem); height: var(--picture-size, 2.5rem); overflow: visible }
.inked { stroke: var(--ink); stroke-width: 3; stroke-linejoin: round; stroke-linecap: round }
.inked .fine { stroke-width: 2 }
.inked .flat { stroke: none }
.inked .steam { fill: none; stroke: #fff; opacity: 0.9 }
.picture .steam { stroke: #a794b5 }

@media (prefers-reduced-motion: no-preference) {
  .scene .steam { animation: drift 2.4s ease-in-out infinite alternate }
  .scene .flame { animation: flicker 0.7s ease-in-out infinite alternate }
  .scene .hopping { animation: hop 0.32s ease-out 8 alternate }
  .scene .twinkle { animation: twinkle 1.1s ease-in-out 3 backwards }
  .scene .blockage > * { animation: shudder 0.4s }
}

@keyframes twinkle { from { scale: 0; opacity: 1 } 50% { scale: 2.2; opacity: 1 } to { scale: 0; rotate: 90deg; opacity: 1 } }
@keyframes hop { to { translate: 0 -22px } }
@keyframes shudder { 20%, 60% { translate: -6px 0 } 40%, 80% { translate: 6px 0 } }
@keyframes drift { to { translate: 2px -5px; opacity: 0.55 } }
@keyframes flicker { to { transform: skewX(-5deg) scale(0.94, 1.07) } }
