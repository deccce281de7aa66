# Reviews

## 2027-01-09, of 17b955e

**No bug was found.**

### What was tried

All of it was in the built page, in Chromium, unless it says otherwise.

- Twelve whole days of random rides, hauls, hints, suggestions, Undos and reloads, against a model written for this review. Every badge, outlook, preview, hint, suggested load, score and logbook row agreed.
- Double clicks and taps on the cards, Ride, Send the van and Suggest a load, at four sizes of screen, and on Next hour. Holding Enter or Space. Keys in a dialog, during a ride and after closing. Starting over during a ride.
- Two tabs that line up the same bikes. Storage that's full or blocked, where the page warns and plays on. Saves that are cut short or have impossible moves.
- Screens from 320 to 1920 wide.
- Limit 5, outside the page: a search found a way to three stars on each of 30 dates from 2027-01-09. The worst carried 86%.

### For the owner to decide

These were seen, and none breaks the spec, the ticket or README.md. The ones that matter most come first.

1. **The deal itself can spell a coarse word.** A new game of 2027-08-04 shows UDDASEX at the Harbor, 2027-08-02 has AWANKETKVOG at the Summit, and 2027-07-23 has DFAGHCIOO at the Abbey. Everyone gets those on that date. Ten of 336 dates in 2027 have something like it. The ticket says that the game shouldn't bring such words up, but also that the deal is unchanged.
2. **Suggest a load can leave a coarse word as the only way to ride.** On 2027-03-27, haul B, I, O, T from the Mill to the Harbor at 8 am, end hours until 11, and ask for a load for the Lost tourists. It brings back the B. At noon their bikes are U, M, B, so they have to spell BUM or walk. Their fare has gone on the suggestion, and Hint says "There's no hint for these letters." This goes with the open question in README.md.
3. **A hint can offer a word that's much like the 23.** On 2027-08-14 at 8 am, a hint for the Acrobats says "KINKY rides for free, after a hint." NUDE, NIPPLE and SEXIST are listed too, and aren't among the 23.
4. **A suggested load can strand a group on its last chance, with no warning.** On 2027-01-09, end the first hour and ask for a load for the Cousins. The card names just one change, "Cousins: No docks → Ready". Send it, and the Jugglers go from "Can ride" to "Needs docks". They walk unless the player notices and makes room or presses Undo. A group on its last chance isn't in the outlook, so neither the preview nor the suggestion looks at it.
5. **A real word can be called impossible (limit 4).** On 2027-01-10, haul A, E, J, T from the Harbor to the Mill at 8 am. At noon the Fishmongers are "Impossible" with D, U, N in their seats.
6. **A finished day is replaced with no warning (limit 3).** Finish today's game, and press Play another day and then Play today's date. The same day starts again, and its report and logbook can't be got back.
7. **Two tabs that ride in the same instant lose one ride, and neither says so (limit 2).** That happened six times in six, but it took a script to press both at once.
8. **Small screens have some rough edges.** On 2027-03-01, end two hours on a phone that's on its side. At 667 by 375 the notices of who walked are above the top of the screen until the desk is scrolled, and the title is cut to "wnhill". At 844 by 390 the notices are mostly out of sight too. At 320 by 568 the page is 10 pixels too wide.

## 2027-01-09, a second review, of 4c81abd

**No bug was found.** This one looked where the review above didn't.

### What was tried

All of it was in the released page, in Chromium, unless it says otherwise.

- About 4,500 random steps of keys, clicks and taps over 18 days, in two tabs of one game. They included the map, play during a ride, and turning the screen. Nothing panicked, and at 117 checks both tabs showed what a reload did, with each of the 48 bikes in a place of its own.
- A tab that was really frozen, Back and Forward (also during a ride), storage cleared by another tab, and closing and killing the browser.
- Three games played until 2 pm in a build of the first version (4ef6720), and then opened in this one. The bikes, groups and scores were the same.
- Four time zones near midnight, playing past midnight, and six languages, some with other calendars or digits.
- Copy my result, with and without the clipboard API, and sorting the logbook. Tapping a word and then pressing Enter. Double taps on Play another day, and outside a dialog, over Next hour.
- Dark mode, high contrast, tablets, a short laptop window, and the notices on five upright phones.
- Outside the page, the word list against some 1,500 everyday words.

### For the owner to decide

These were seen, and none breaks the spec, the ticket or README.md. The ones that matter most come first.

1. **FUN, DUG and DIRT aren't in the word list (limit 4).** On 2027-02-04 at 8 am, type FUN for the Cheesemakers, and the card says "FUN isn't in the word list." So it does for DUG (2027-01-27, the Detectives) and DIRT (2027-03-24, the Monks). On 2027-01-25, haul O, A, T, F from the Market to the Harbor and end the hour: the Birdwatchers are "Impossible" with D, U, G in their seats. You settled that the list stays, but limit 4 names only rare words, and a child knows these. On 43 of 336 dates in 2027, some group's station is dealt the letters for one of them, of the group's size. BEINGS is missing too.
2. **A player who comes back on a later date gets the old day, and the screen doesn't say so.** Press Play today's date on 2027-03-02, make no move, and open the page on 2027-03-09. It's 8 am and looks like a new game, but it's the deal of 03-02, and so not the one that everyone else has. The date shows only in Start a day and in the copied result.
3. **A killed browser can lose most of a quick game (limit 2).** After eight hours were ended in half a minute, killing it at 4 pm reopened the game at 10 am, with no message. Closing it in the usual way lost nothing.
4. **Enter doesn't always send a trip that's ready.** It presses the button that was last clicked. On 2027-03-01, open the van, click From Harbor and the T, and press Enter: the T is put back. Type T, click To Market and press Enter: nothing happens. Nor is a full word sent after a click on Shuffle or Hint. The help says "Type letters to choose bikes, and press Enter to send them off."
5. **On a small tablet that's on its side, the notices hide waiting groups for about five seconds.** On 2027-03-01, end three hours at 1024 by 690 or at 960 by 600. No bike is hidden, and the groups' cards can still be used.
