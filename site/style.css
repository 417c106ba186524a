@import "stet/look";

@palette { color: #7a4bb0; gray: warm }

/* The drawings, which are used both in the room and on buttons. */
.inked { stroke: #3b2a3f; stroke-width: 3; stroke-linejoin: round; stroke-linecap: round }
.inked .fine { stroke-width: 2 }
.inked .flat { stroke: none }
.inked .steam { fill: none; stroke: #fff; opacity: 0.9 }

@media (prefers-reduced-motion: no-preference) {
  .scene .steam { animation: drift 2.4s ease-in-out infinite alternate }
  .scene .flame { animation: flicker 0.7s ease-in-out infinite alternate }
}

@keyframes drift { to { translate: 2px -5px; opacity: 0.55 } }
@keyframes flicker { to { transform: skewX(-5deg) scale(0.94, 1.07) } }
