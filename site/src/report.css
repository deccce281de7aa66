.report { display: grid; gap: 0.5rem; padding: 0.5rem; }
.stars { margin: 0; color: #eda412; font-size: 3.5rem; line-height: 1.1; text-align: center; }
h2 { margin: 0; outline: none; font-size: 1.3rem; text-align: center; }

dl { display: block; margin: 0.5rem 0; }
dl > div { display: flex; gap: 1rem; justify-content: space-between; padding: 0.55rem 0; border-top: 1px solid var(--border); }
dt { flex: none; color: var(--muted-foreground); }
dd { margin: 0; font-weight: 700; text-align: end; }
