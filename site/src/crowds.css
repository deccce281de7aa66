.crowd { cursor: pointer; }
.reach { fill: transparent; }
.bubble { fill: #fff; stroke: var(--ink); stroke-width: 1.5; }
text { fill: var(--ink); font: 700 14.5px Arial, "Liberation Sans", sans-serif; }

.no-room .bubble { fill: #ffe9a8; }
.impossible .bubble { fill: #ffc9bd; }
.crowd:hover .bubble { stroke-width: 3; }
.chosen .bubble { fill: var(--highlight); stroke: #fff; stroke-width: 2.5; }
.chosen text { fill: #fff; }

.newcomers { pointer-events: none; }
.newcomers .person { opacity: 0.55; stroke: #fff; stroke-width: 1.5; }
.newcomers rect { fill: #27304a99; stroke: #fff; stroke-width: 1.5; stroke-dasharray: 4 3; }
.newcomers text { fill: #fff; }
.newcomers .due { font-size: 13px; font-weight: 400; }

@media (prefers-reduced-motion: no-preference) {
  .crowd, .newcomers { animation: appear 0.6s; }
  .restless .person { animation: fidget 0.5s ease-in-out infinite alternate; }
}

@keyframes fidget {
  to { transform: translateY(-3px); }
}
