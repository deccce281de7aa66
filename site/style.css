@import "stet/look";

@palette { color: #1f6f8b; gray: warm }

:root {
  --radius: 10px;
  --font-letters: ui-rounded, "Arial Rounded MT Bold", "Trebuchet MS", "DejaVu Sans", sans-serif;
  --font-heading: var(--font-letters);

  /* The bikes look the same in the light and in the dark. */
  --ink: #27304a;
  --vowel: #ffc247;
  --consonant: #fffaf0;
}

.game { display: grid; grid-template-columns: minmax(0, 1fr) 24rem; height: 100dvh; }
.stage { position: relative; min-height: 0; }
