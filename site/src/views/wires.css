.wires {
  position: absolute;
  inset: 0;
  width: 100%;
  height: 100%;
  overflow: visible;
  pointer-events: none;
  filter: drop-shadow(0 1px 1px #000a);
}

.wire { stroke: var(--wire); opacity: 0.9; animation: appear 0.6s ease-in; }
.wire path { fill: none; stroke-linecap: round; vector-effect: non-scaling-stroke; }
:is(.wire-far_fetch, .wire-near_fetch) .line { stroke-dasharray: 12 7; stroke-linecap: butt; }
.wire-reading .line { stroke-dasharray: 2 5; }

@keyframes appear { from { opacity: 0; } }

@media (prefers-reduced-motion: reduce) {
  .wire { animation: none; }
}
