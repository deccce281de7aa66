.job-title:disabled { opacity: 1; }

.stations { display: grid; grid-template-columns: repeat(6, 1fr); gap: 2px; }
.stations > small { grid-column: 1 / -1; color: var(--muted-foreground); }

.stations button {
  display: grid;
  padding: 0.3rem 0;
  border-radius: 7px;
  background: var(--secondary);
  font-size: 0.72rem;
  text-align: center;
}

.stations button[aria-pressed="true"] { background: var(--primary); color: var(--primary-foreground); }
