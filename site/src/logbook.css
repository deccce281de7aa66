.logbook { width: 58rem; max-width: calc(100vw - 1.5rem); }
h2 { margin: 0; }
