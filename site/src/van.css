.job-title:disabled { opacity: 1; }

.stations { display: grid; grid-template-columns: repeat(6, 1fr); gap: 2px; }
.stations > small { grid-column: 1 / -1; color: var(--muted-foreground); }

.stations button {
  display: grid;
  padding: 0.3rem 0;
  border-radius: 7px;
  background: var(--secondary);
  font-size: 0.72rem;
  text-align: center;
}

.stations button[aria-pressed="true"] { background: var(--primary); color: var(--primary-foreground); }

.forecast { padding: 0.4rem 1rem 0.5rem; border-top: 1px solid var(--border); font-size: 0.8rem; line-height: 1.3; }
.forecast b { display: block; }
.forecast li { margin: 0; }
.forecast h2 { margin: 0 0 0.2rem; color: var(--muted-foreground); font: 400 0.75rem var(--font-sans); }
.forecast ul { display: grid; grid-template-columns: repeat(3, 1fr); margin: 0; padding: 0; list-style: none; }
