# Reviews

## 2027-01-09, of 17b955e

**No bug was found.**

### What was tried

All of it was in the built page, in Chromium, unless it says otherwise.

- Twelve whole days of random rides, hauls, hints, suggestions, Undos and reloads, against a model written for this review. Every badge, outlook, preview, hint, suggested load, score and logbook row agreed.
- Double clicks and taps on the cards, Ride, Send the van and Suggest a load, at four sizes of screen, and on Next hour. Holding Enter or Space. Keys in a dialog, during a ride and after closing. Starting over during a ride.
- Two tabs that line up the same bikes. Storage that's full or blocked, where the page warns and plays on. Saves that are cut short or have impossible moves.
- Screens from 320 to 1920 wide.
- Limit 5, outside the page: a search found a way to three stars on each of 30 dates from 2027-01-09. The worst carried 86%.

### For the owner to decide

These were seen, and none breaks the spec, the ticket or README.md. The ones that matter most come first.

1. **The deal itself can spell a coarse word.** A new game of 2027-08-04 shows UDDASEX at the Harbor, 2027-08-02 has AWANKETKVOG at the Summit, and 2027-07-23 has DFAGHCIOO at the Abbey. Everyone gets those on that date. Ten of 336 dates in 2027 have something like it. The ticket says that the game shouldn't bring such words up, but also that the deal is unchanged.
2. **Suggest a load can leave a coarse word as the only way to ride.** On 2027-03-27, haul B, I, O, T from the Mill to the Harbor at 8 am, end hours until 11, and ask for a load for the Lost tourists. It brings back the B. At noon their bikes are U, M, B, so they have to spell BUM or walk. Their fare has gone on the suggestion, and Hint says "There's no hint for these letters." This goes with the open question in README.md.
3. **A hint can offer a word that's much like the 23.** On 2027-08-14 at 8 am, a hint for the Acrobats says "KINKY rides for free, after a hint." NUDE, NIPPLE and SEXIST are listed too, and aren't among the 23.
4. **A suggested load can strand a group on its last chance, with no warning.** On 2027-01-09, end the first hour and ask for a load for the Cousins. The card names just one change, "Cousins: No docks → Ready". Send it, and the Jugglers go from "Can ride" to "Needs docks". They walk unless the player notices and makes room or presses Undo. A group on its last chance isn't in the outlook, so neither the preview nor the suggestion looks at it.
5. **A real word can be called impossible (limit 4).** On 2027-01-10, haul A, E, J, T from the Harbor to the Mill at 8 am. At noon the Fishmongers are "Impossible" with D, U, N in their seats.
6. **A finished day is replaced with no warning (limit 3).** Finish today's game, and press Play another day and then Play today's date. The same day starts again, and its report and logbook can't be got back.
7. **Two tabs that ride in the same instant lose one ride, and neither says so (limit 2).** That happened six times in six, but it took a script to press both at once.
8. **Small screens have some rough edges.** On 2027-03-01, end two hours on a phone that's on its side. At 667 by 375 the notices of who walked are above the top of the screen until the desk is scrolled, and the title is cut to "wnhill". At 844 by 390 the notices are mostly out of sight too. At 320 by 568 the page is 10 pixels too wide.
