.scenery { --zenith: #7cc4ea; --haze: #dff3f7; --sun: #ffe27a; --sea: #3f9fc0; --grass: #8fbf6a; }
.scenery.dawn { --zenith: #94c8ea; --haze: #ffe9cf; }
.scenery.evening { --zenith: #86b0e0; --haze: #ffd9a3; --sun: #ffc65c; --grass: #95b862; }
.scenery.dusk { --zenith: #a6a4e0; --haze: #ff9e7a; --sun: #ffb054; --sea: #3d6a9e; --grass: #6c955f; }

.zenith, .haze, .sun, .sea, .hill { transition: 2s ease-in-out; }
.zenith { stop-color: var(--zenith); }
.haze { stop-color: var(--haze); }
.sun { fill: var(--sun); }
.sea { fill: var(--sea); }
.hill { fill: var(--grass); }

.cloud { fill: #fff; opacity: 0.85; }
.far-hills { fill: #9db8c0; }
.meadow { fill: #fff; opacity: 0.16; }
.sail { fill: #fffaf0; }
.hull { fill: #b5452f; }
.waves { stroke: #fff6; stroke-width: 3; stroke-linecap: round; stroke-dasharray: 26 60 12 44; }

.pavement { fill: #efe3c8; }
.road { fill: #a09a96; }
.road-line { stroke: #ffffff80; stroke-width: 2; stroke-dasharray: 16 18; }
.wall, .portal { fill: #8a7a66; }
.tunnel { fill: #30323d; }

@media (prefers-reduced-motion: no-preference) {
  .boat { animation: rock 3.5s ease-in-out infinite alternate; }
}

@keyframes rock {
  from { transform: rotate(-3deg); }
  to { transform: rotate(3deg); }
}
