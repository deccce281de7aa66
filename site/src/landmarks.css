.plaster { fill: #fbf3e0; }
.slate { fill: #566a8c; }
.brick { fill: #c4573c; }
.opening { fill: #434859; }
.lamp { fill: #ffd95e; }
.leaves { fill: #4f8a52; }
.trunk { stroke: #6b4f36; stroke-width: 4; }
.columns { stroke: #fbf3e0; stroke-width: 7; }
.telescope { stroke: #434859; stroke-width: 8; stroke-linecap: round; }
.fruit { stroke: #ffb23e; stroke-width: 8; stroke-linecap: round; stroke-dasharray: 0 9.5; }
.sails { fill: #e9d9b4; stroke: #6b4f36; stroke-width: 1.5; stroke-linejoin: round; }

@media (prefers-reduced-motion: no-preference) {
  .sails { animation: turn 14s linear infinite; }
}

@keyframes turn {
  to { transform: rotate(1turn); }
}
