.notices:not(:empty) { padding: 0.15rem 0.5rem; background: var(--warning-soft); font-size: 0.8rem; line-height: 1.2; }
p { margin: 0; }
