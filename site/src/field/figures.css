.shadow { fill: #0c2a0c; opacity: 0.25 }
.shirt { stroke: #fff; stroke-width: 0.14 }
.mate .shirt { fill: var(--team) }
.rival .shirt { fill: var(--defense) }
.keeper .shirt { fill: #7d1d16 }
.ring { fill: none; stroke: #fff; stroke-width: 0.2 }
.person text { fill: #fff; font-size: 0.72px }
.rehearsing .shirt { fill: #e3ecff; stroke: var(--team) }
.rehearsing text { fill: var(--team) }

.dog, .ball { fill: var(--ink) }
.coat { fill: var(--dog); stroke: #6b3d10; stroke-width: 0.07 }
.muzzle { fill: #fff1d2 }
.patch { fill: #8a4d16 }
.tongue { fill: #f2718a }
.collar, .legs, .tail { fill: none; stroke: #8a4d16; stroke-width: 0.28; stroke-linecap: round }
.collar { stroke: #0d9488; stroke-width: 0.18 }
.tail { transform-origin: -1.8px 0 }

.leather { fill: #fff; stroke: var(--ink); stroke-width: 0.06 }
.panels { fill: none; stroke: var(--ink); stroke-width: 0.13; stroke-dasharray: 0.2 0.315 }

@media (prefers-reduced-motion: no-preference) {
  .tail { animation: wag 0.22s ease-in-out infinite alternate }
  .lap { transform-origin: 0 3px; animation: lap 2.2s linear infinite }
}

@keyframes lap { to { rotate: 1turn } }
@keyframes wag { from { rotate: -24deg } to { rotate: 24deg } }
