@import "stet/look";

@palette { color: #1f6f8b; gray: warm }

:root {
  --radius: 10px;
  --font-letters: ui-rounded, "Arial Rounded MT Bold", "Trebuchet MS", "DejaVu Sans", sans-serif;
  --font-heading: var(--font-letters);

  /* The bikes look the same in the light and in the dark. */
  --ink: #27304a;
  --highlight: #12708f;
  --vowel: #ffc247;
  --consonant: #fffaf0;
}

.game { display: grid; grid-template-columns: minmax(0, 1fr) 24rem; height: 100dvh; }
.stage { position: relative; min-height: 0; }

/* The look shrinks a pressed button, so a click on its very edge would end outside it. */
button:active { scale: none; }

/* A job is a card on the desk, for a group or for the van. */
.job { border: 1px solid var(--border); border-radius: 12px; background: var(--card); }
.job.open { border-color: var(--primary); box-shadow: 0 0 0 1px var(--primary), 0 4px 14px #0002; }
.job-title { display: flex; gap: 0.65rem; align-items: center; width: 100%; padding: 0.5rem 0.7rem; border-radius: inherit; text-align: start; }
.job-words { display: grid; flex: 1; }
#send { scroll-margin-bottom: 3.25rem; }
.job-body { display: grid; scroll-margin: 4rem 0 2.75rem; gap: 0.6rem; padding: 0.25rem 0.7rem 0.7rem; }

.job-mark {
  display: grid;
  flex: none;
  place-items: center;
  width: 2.1rem;
  height: 2.1rem;
  border-radius: 50%;
  background: var(--secondary);
  font: 700 1.15rem var(--font-letters);
}

.job.open .job-mark { background: var(--primary); color: var(--primary-foreground); }

@keyframes appear {
  from { opacity: 0; }
}

/* Toasts go in the sky, where they hide no station. */
.toasts { --toasts-inset: 4rem 24.9rem auto auto; width: 15rem; }

/* On a narrow screen (src/screen.stet) the desk goes under the map. */
@media (max-width: 56rem) and (orientation: portrait), (max-width: 36rem) {
  .game { grid-template: auto 1fr / minmax(0, 1fr); height: auto; min-height: 100dvh; }
  .stage { overflow: hidden; }
  .toasts { --toasts-inset: 2.6rem 0.5rem auto auto; width: 19rem; }
}
