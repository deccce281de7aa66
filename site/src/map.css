svg {
  display: block;
  width: 100%;
  height: 100%;
  font-family: var(--font-letters);
  font-weight: 700;
  text-anchor: middle;
  user-select: none;
}

.sign rect { fill: var(--ink); stroke: #fffaf0; stroke-width: 2; }
.sign text { fill: #fffaf0; font-size: 18px; }
.dock { fill: none; stroke: #4d7a45; stroke-width: 3; stroke-linecap: round; }

.bike rect { fill: var(--consonant); stroke: var(--ink); stroke-width: 2; }
.bike.vowel rect { fill: var(--vowel); }
.bike text { fill: var(--ink); font-size: 24px; }
.wheel { fill: #fffaf0; stroke: var(--ink); stroke-width: 2.5; }
.frame { fill: none; stroke: var(--ink); stroke-width: 2.5; stroke-linecap: round; stroke-linejoin: round; }
