.seats, .rack { display: flex; flex-wrap: wrap; gap: 5px; }
.seats { --size: 2.9rem; justify-content: center; }
.rack { --size: 2.25rem; justify-content: center; }

.tile, .seat { width: var(--size); height: var(--size); min-height: 0; border-radius: 9px; }
.seat { border: 2px dashed var(--input); }
.seat.next { border: 2px solid var(--primary); }

.tile {
  position: relative;
  display: grid;
  place-items: center;
  padding: 0;
  border: 2px solid var(--ink);
  background: var(--consonant);
  box-shadow: 0 2px 0 var(--ink);
  color: var(--ink);
  font: 700 calc(var(--size) * 0.54) / 1 var(--font-letters);
  touch-action: manipulation;
}

.tile.vowel { background: var(--vowel); }
/* A tile that moved could slip from under the mouse, so its outline thickens instead. */
.tile:hover { box-shadow: 0 0 0 1px var(--ink), 0 2px 0 1px var(--ink); }
.tile[aria-pressed="true"] { opacity: 0.25; box-shadow: none; }
.tile sub { position: absolute; right: 2px; bottom: 1px; font-size: 0.42em; line-height: 1; }

.verdict { margin: 0; font-size: 0.875rem; text-align: center; color: var(--muted-foreground); }
.verdict.success { color: var(--success); font-weight: 600; }
.verdict.danger { color: var(--destructive); }
