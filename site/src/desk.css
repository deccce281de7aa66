.desk {
  display: flex;
  flex-direction: column;
  min-height: 0;
  border-left: 1px solid var(--border);
  background: var(--muted);
}

header, footer { padding: 0.75rem 1rem; background: var(--background); }
header { border-bottom: 1px solid var(--border); }
footer { position: sticky; bottom: 0; display: flex; gap: 0.75rem; align-items: center; border-top: 1px solid var(--border); }
#leaving { flex: 1; color: var(--destructive); text-align: end; }

.work { display: grid; grid-template-columns: minmax(0, 1fr); flex: 1; gap: 0.5rem; align-content: start; padding: 0.75rem; overflow-y: auto; }

dl { display: flex; justify-content: space-between; margin: 0; }
dl > div:last-child { text-align: end; }
dt { color: var(--muted-foreground); font-size: 0.75rem; }
dd { margin: 0; font: 700 1.45rem / 1.25 var(--font-letters); }
dd small { font: 400 0.85rem var(--font-sans); }

/* Riders who were carried fill it from the left, and those who walked eat into it from the right. */
.meter { position: relative; height: 0.6rem; margin: 0.5rem 0 1rem; border-radius: 1rem; background: var(--border); }
.carried, .walked { position: absolute; height: 100%; border-radius: inherit; transition: width 0.6s; }
.carried { background: var(--primary); }
.walked { right: 0; background: repeating-linear-gradient(120deg, #c4573c 0 3px, #c4573c55 3px 6px); }

.goal {
  position: absolute;
  padding-top: 0.75rem;
  translate: -50%;
  background: linear-gradient(var(--foreground) 0 0) top / 2px 0.6rem no-repeat;
  color: var(--muted-foreground);
  font-size: 0.75rem;
}

.goal.reached { color: var(--warning); font-weight: 700; }

.work[inert] { opacity: 0.55; }

/* On a narrow screen (screen.stet) the desk scrolls with the page, and the score takes one line. */
@media (max-width: 56rem) and (orientation: portrait), (max-width: 36rem) {
  .desk { border-left: none; }
  header, footer { padding-block: 0.35rem; }
  dl > div { display: flex; gap: 0.35rem; align-items: baseline; }
  dt { position: absolute; opacity: 0; }
  dd { font-size: 1.1rem; }
  .meter { margin-top: 0.2rem; }
  .work { padding: 0.5rem; overflow: visible; }
}

/* A short screen (screen.stet) has no room to keep the score and the outlook in place. */
@media (max-height: 36rem) and (min-width: 36rem) {
  .desk { overflow-y: auto; }
  .work { flex: 1 0 auto; overflow: visible; }
  footer { padding-block: 0.35rem; }
}
