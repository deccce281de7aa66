@import "stet/look";

@palette { color: #1f6f8b; gray: warm }

:root {
  --radius: 10px;
  --font-letters: ui-rounded, "Arial Rounded MT Bold", "Trebuchet MS", "DejaVu Sans", sans-serif;
  --font-heading: var(--font-letters);

  /* The bikes look the same in the light and in the dark. */
  --ink: #27304a;
  --highlight: #12708f;
  --vowel: #ffc247;
  --consonant: #fffaf0;
}

.game { display: grid; grid-template-columns: minmax(0, 1fr) 24rem; height: 100dvh; }
.stage { position: relative; min-height: 0; }

/* A job is a card on the desk, for a group or for the van. */
.job { border: 1px solid var(--border); border-radius: 12px; background: var(--card); }
.job.open { border-color: var(--primary); box-shadow: 0 0 0 1px var(--primary), 0 4px 14px #0002; }
.job-title { display: flex; gap: 0.65rem; align-items: center; width: 100%; padding: 0.5rem 0.7rem; border-radius: inherit; text-align: start; }
.job-words { display: grid; flex: 1; }
.job-body { scroll-margin: 4rem 0 0.5rem; display: grid; gap: 0.6rem; padding: 0.25rem 0.7rem 0.7rem; }

.job-mark {
  display: grid;
  flex: none;
  place-items: center;
  width: 2.1rem;
  height: 2.1rem;
  border-radius: 50%;
  background: var(--secondary);
  font: 700 1.15rem var(--font-letters);
}

.job.open .job-mark { background: var(--primary); color: var(--primary-foreground); }

@keyframes appear {
  from { opacity: 0; }
}

.toasts { --toasts-inset: auto 25rem 1rem auto; }
