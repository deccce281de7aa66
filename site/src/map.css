svg {
  display: block;
  width: 100%;
  height: 100%;
  font-family: var(--font-letters);
  font-weight: 700;
  text-anchor: middle;
  user-select: none;
}

.sign rect { fill: var(--ink); stroke: #fffaf0; stroke-width: 2; }
.sign text { fill: #fffaf0; font-size: 18px; }
.dock { fill: none; stroke: #4d7a45; stroke-width: 3; stroke-linecap: round; }

.bike rect { fill: var(--consonant); stroke: var(--ink); stroke-width: 2; }
.bike.vowel rect { fill: var(--vowel); }
.bike text { fill: var(--ink); font-size: 24px; }
.wheel { fill: #fffaf0; stroke: var(--ink); stroke-width: 2.5; }
.frame { fill: none; stroke: var(--ink); stroke-width: 2.5; stroke-linecap: round; stroke-linejoin: round; }

.clickable { cursor: pointer; }
.sign.destination rect { fill: var(--highlight); stroke-width: 3; }
.bike.clickable:hover rect { stroke-width: 3.5; }
.hauled .parts { display: none; }
.rider { pointer-events: none; }

.reserved rect { fill: #cfe5bb; stroke: #2f5a2c; stroke-width: 1.5; stroke-dasharray: 4 3; }
.reserved text { fill: #2f5a2c; font-size: 20px; }

.paint { fill: #d94a38; stroke: var(--ink); stroke-width: 2; stroke-linejoin: round; }
.glass { fill: #d9f1fb; }
.tire { fill: #e8e2d6; stroke: var(--ink); stroke-width: 4; }

@media (prefers-reduced-motion: no-preference) {
  .bike, .cab { transition: transform 0.4s cubic-bezier(0.3, 1.15, 0.6, 1); }
  .rider, .reserved, .flatbed, .cab, .idle-van { animation: appear 0.5s; }
}

/* The trips are moved a frame at a time, and jump from one stretch of road to another. */
.rolling :is(.bike, .cab) { transition: none; }

/* On a narrow screen (screen.stet) the edges are cut off, so that the letters can be larger. */
@media (max-width: 56rem) and (orientation: portrait), (max-width: 36rem) {
  svg { width: 113%; height: auto; margin: -5% 0 -1.5% -5.5%; max-width: none; scroll-margin-top: 3rem; }
}

.fare text {
  fill: #fff;
  stroke: var(--ink);
  stroke-width: 5;
  stroke-linejoin: round;
  paint-order: stroke;
  font-size: 24px;
  opacity: 0;
  pointer-events: none;
  animation: float-up 1.8s ease-out;
}

@keyframes float-up {
  0%, 65% { opacity: 1; }
  to { transform: translateY(-14px); }
}
