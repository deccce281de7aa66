.crowd { cursor: pointer; }
.reach { fill: transparent; }
.bubble { fill: #fff; stroke: var(--ink); stroke-width: 1.5; }
text { fill: var(--ink); font: 700 14.5px Arial, "Liberation Sans", sans-serif; }

.no-room .bubble { fill: #ffe9a8; }
.impossible .bubble { fill: #ffc9bd; }
.crowd:hover .bubble { stroke-width: 3; }
.chosen .bubble { fill: var(--highlight); stroke: #fff; stroke-width: 2.5; }
.chosen text { fill: #fff; }

@media (prefers-reduced-motion: no-preference) {
  .crowd { animation: appear 0.6s; }
  .restless .person { animation: fidget 0.5s ease-in-out infinite alternate; }
}

@keyframes fidget {
  to { transform: translateY(-3px); }
}
