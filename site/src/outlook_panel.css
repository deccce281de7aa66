.outlook { flex: none; max-height: 35dvh; overflow-y: auto; padding: 0.4rem 0.75rem; border-top: 1px solid var(--border); font-size: 0.8rem; line-height: 1.3; }
h2 { margin: 0 0 0.2rem; color: var(--muted-foreground); font: 400 0.75rem var(--font-sans); }
h2 b { color: var(--primary-text); }
.previewing { background: var(--card); box-shadow: inset 3px 0 var(--primary); }

ul { display: grid; grid-template-columns: auto auto 1fr auto; gap: 0 0.4rem; margin: 0; padding: 0; list-style: none; }
li { display: grid; grid-column: 1 / -1; grid-template-columns: subgrid; align-items: center; margin: 0; padding: 1px 0; }
li + li { border-top: 1px solid var(--border); }
.size { width: 1.2rem; border-radius: 50%; background: var(--secondary); font: 700 0.8rem / 1.2rem var(--font-letters); text-align: center; }
small { font-size: 0.75rem; }
li :global(.badge) { justify-self: end; }
li button, .answer { grid-column: 2 / -1; justify-self: start; margin: 0; }
li button { height: auto; min-height: 1.6rem; margin-block: 1px 2px; padding: 0 0.4rem; border: 1px solid var(--input); color: var(--primary-text); font-size: 0.75rem; }
.answer { font-weight: 600; }

/* On a narrow or short screen (screen.stet) it isn't pinned under the cards, so it needn't leave them room. */
@media (max-width: 56rem) and (orientation: portrait), (max-width: 36rem), (max-height: 36rem) {
  .outlook { max-height: none; }
  li button { min-height: 2rem; }
  .answer { scroll-margin-bottom: 3.25rem; }
}
