.help { width: 38rem; max-width: calc(100vw - 1.5rem); }
h2, h3, p, ul { margin: 0; }
ul { padding-inline-start: 1.2rem; }
li + li { margin-top: 0.5rem; }

.prompt { padding: 0.55rem 0.75rem; border-radius: 12px; background: var(--warning-soft); font-size: 0.875rem; }
