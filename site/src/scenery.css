svg { position: absolute; overflow: visible; pointer-events: none; fill: none; }
polyline, rect { vector-effect: non-scaling-stroke; }

.hills { inset: auto 0 0; width: 100%; height: 190px; }
.far { fill: light-dark(#b4d0cd, #1b2c44); }
.near { fill: light-dark(#9cc2a4, #172c35); }

.ground {
  position: absolute;
  inset: auto 0 0;
  height: var(--ground);
  background: linear-gradient(light-dark(#3f7550, #14301f) 5px, light-dark(#2c573c, #0e2117) 5px);
}

.rigging { inset: 0; width: 100%; height: 100%; stroke: light-dark(#2a3c5524, #cfe0ff1f); }

.lattice {
  bottom: 0;
  left: calc(var(--mast-x) - var(--mast-width) / 2);
  width: var(--mast-width);
  height: 100%;
  stroke: var(--paint);
  stroke-width: 1.3;
  stroke-linejoin: round;
}

.lattice rect { stroke-width: 3; }

.beacon, .footing { position: absolute; left: var(--mast-x); translate: -50%; }
.beacon { bottom: 100%; width: 2px; height: 20px; background: light-dark(#566274, #9aa7bb); }

.beacon::before {
  content: "";
  position: absolute;
  inset: -7px auto auto -4px;
  width: 10px;
  height: 10px;
  border-radius: 50%;
  background: #ff4433;
  box-shadow: 0 0 14px 4px #ff443399;
}

.footing {
  top: 100%;
  width: calc(var(--mast-width) + 20px);
  height: 7px;
  border-radius: 2px;
  background: light-dark(#c9c6bd, #5c6068);
}

@media (prefers-reduced-motion: no-preference) {
  .beacon::before { animation: blink 1.6s ease-in-out infinite alternate; }
}

@keyframes blink { to { opacity: 0.3; } }
