.groups { display: grid; gap: 0.5rem; margin: 0; padding: 0; list-style: none; }
.groups:empty { display: none; }
.all-clear { margin: 0; padding: 0.5rem; color: var(--muted-foreground); text-align: center; }

.standing { display: grid; gap: 2px; justify-items: end; }
.last-chance { color: var(--destructive); font-weight: 600; }
.row { --gap: 0; flex-wrap: nowrap; }
