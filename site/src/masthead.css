header {
  position: absolute;
  inset: 0.7rem 0.9rem auto auto;
  z-index: 1;
  display: flex;
  gap: 1rem;
  align-items: center;
}

h1 {
  margin: 0;
  color: var(--ink);
  font-size: clamp(1.05rem, 1.9vw, 1.9rem);
  letter-spacing: -0.01em;
  white-space: pre;
}

/* The title's own vowels have started to roll. */
.vowel { display: inline-block; margin: 0 0.05em; color: #b5370f; transform: translateY(0.16em) rotate(14deg); }

nav { display: flex; gap: 0.35rem; }
button { border-radius: 50%; background: #fffaf0d9; color: var(--ink); }
button:hover { background: #fff; }

@media (prefers-reduced-motion: no-preference) {
  .vowel { animation: slip 1.1s backwards cubic-bezier(0.5, 0, 0.4, 1.5); }
}

@keyframes slip {
  from { transform: rotate(-1turn); }
}

/* A narrow screen (screen.stet) has no sky to spare, so this is a bar above the map. */
@media (max-width: 56rem) and (orientation: portrait), (max-width: 36rem) {
  header { position: relative; inset: 0; gap: 0.25rem; justify-content: space-between; padding: 0.25rem 0.5rem; background: #bfe0f2; }
  h1 { font-size: min(3.6vw, 1.4rem); }
  nav { gap: 0.2rem; }
  button { width: 2rem; min-width: 0; height: 2rem; min-height: 0; }
}
