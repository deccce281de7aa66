# All the Vowels Roll Downhill

This is a word game in a web page. You run a bike share whose bikes are letters, in a town of six stations on a hill, and you try to carry as many riders as you can in a day.

Each group of riders needs a word of its own size, spelled from the bikes at its station. It rides off as that word, and leaves the letters at its destination. Most trips go downhill, so the harbor fills with vowels while the summit is left with a V and two Ks. You have one small van to haul them back.

## Run it

The game is written in Stet, and needs Node 22.15 or later. Stet's pages are experimental, and this one has been tried only in Chromium.

    stet run --watch    # serves it at http://127.0.0.1:8080
    stet test           # runs the tests, which need Chromium
    stet prove          # proves the claims
    stet release        # writes the site to site/dist

## Play a first hour

The letters and the groups change with the date, but these steps work in any new game. If you have played before, first press Start a day, which is the sunrise button, and then Play today's date.

1. Click **The van**, choose **Summit** under From and **Harbor** under To, and type `VKK`. The card says "The van will take V, K, K from Summit down to Harbor."
2. Press Enter. The van is on the road, and three docks at the Harbor are reserved for it.
3. If a group's badge says "Can ride", click that group. Type or tap a word from its bikes, with one letter for each rider, and press Enter. If you can't see a word, press **Hint** first.
4. Press **Next hour**, and watch everything go. It's now 9 am, and the V and both Ks are parked at the Harbor.

There's no timer. The outlook, under the cards, shows who will be waiting next hour, so that you can send the van where it's needed. The ? button has the rules and the keys.

## What's proved, and what's only tested

It's proved that no bike is ever lost or in two places, that a trip starts only with docks reserved for it, and that a group is "Impossible" only when no listed word can be made at its station. So are the other numbered rules below, which cover moves, the score, the outlook and hints.

Those proofs are about what the game works out. It's only tested that the page shows those answers, that its controls make the right moves, and that the browser keeps the game. [Where the proofs stop](#where-the-proofs-stop) has the details.

## The full rules

The numbered rules are proved for every state of the town and every move, and the first three are the spec's. The rules with bullets rest on tests.

### The day

- A day runs from 8 am to 6 pm. It brings 26 groups of two to six, of which 19 go downhill.
- Everyone gets the same day on the same date, and there are also random practice days.

### Bikes and trips

1. **Every bike is at one station, on one trip or in the van.** No move adds a bike, loses one or changes its letter. The van has one load at a time.
2. **A trip starts only if its destination has room reserved for it.** Each of its bikes has a dock of its own there, and parks in it on arrival.
3. **A waiting group is "Impossible" exactly when no listed word can be made at its station.** It "Needs docks" exactly when there's a word but no room. Otherwise it "Can ride" any listed word of its size that the bikes there can spell. A group that walks gets "No word could be made." exactly when there was no word as its last hour ended, even with the bikes that arrived then. It may have had one earlier.
4. **A move is accepted exactly when the rules allow it,** and one that's refused changes nothing. The day has to be open. A ride needs a waiting group, a listed word of its size in bikes that are parked at its station, and room at its destination. A haul needs the van to be in, one to four bikes that are parked at any one station, and another station with room. A hint needs a group that's waiting or comes next hour.

- The docks that a trip leaves are free at once, so the order in which you send trips matters.
- A word can be used any number of times.

### Cards and keys

5. **A card lets a trip go exactly when rule 4 allows it.** While it has an empty seat, it takes any bike that's still at its station. No hour ends while the open card has a trip that could go, so send that trip or put its bikes back.

- A trip that's unfinished, or couldn't go, is put back for you when the hour ends. So is any unsent trip when you open another card, reload, or make a move in another tab.
- After a click or a tap in a card or on the map, or when no button has the focus, Enter does what Ride or Send the van does. A button that was reached by Tab is pressed by Enter or Space.

### Hours

6. **The van hauls once an hour, and trips arrive only as the hour ends.** A ride or a haul moves only its own bikes, and a hint moves none. The end of an hour lands every trip, and moves the clock on by one.
7. **A group waits for the hour that it comes in and the next,** or until closing, and then walks. It never walks sooner or stays longer. Once it has ridden or walked, no later move changes that, though Undo can take back a ride.

- A group's last hour is its last chance, and it can't use letters that arrive as that hour ends. If only those would have made a word, the reason that's given is "Their letters came too late."
- On a phone, the notices of groups that walked hide no bike or control. They stand under the score until the next hour, or a reload. A larger screen has toasts.

### The score, Undo and saving

8. **The score adds up.** Each rider pays the sum of the word's letters, or nothing after a hint. The totals are the sums over the groups. Carrying 50%, 65% and 80% of the riders earns one, two and three stars.
9. **A saved game is the deal and the moves that were accepted,** and opening it plays them again by these rules. Undo removes this hour's latest ride or haul, so it can go back to the start of the hour. It never removes a hint or the end of an hour, so a hinted group still rides for free.

- The browser keeps one game, which all of its tabs share. In a tab that has missed another's moves, the next move only brings it up to date.
- A saved move that the rules now refuse is skipped, with no message.

### The outlook

The outlook lists the groups that would be waiting if the hour ended now. Each is marked Ready, No docks or No word, as it will stand once this hour's trips have arrived. While the open card has a trip that could go, the outlook is a preview, as if that trip had been sent.

10. **The outlook comes true.** End the hour, and just the groups that it listed are waiting, in that order. Ready becomes "Can ride", No docks becomes "Needs docks", and No word becomes "Impossible". A trip has a preview exactly when it could go, and the preview is the outlook that sending it would give. The card's list of changes has just those of its groups whose marks would differ.

- The groups are in order of coming, and next hour's newcomers also stand on the map. Nothing is shown of later hours, and the 5 pm hour has no outlook.
- During a preview, the waiting cards' badges still describe the present.

### Suggest a load

11. **A suggested load can be sent, and makes its group Ready.** If none is found, then no allowed haul makes that group Ready. Of the hauls that do, it has the fewest bikes. Among those, it leaves every other Ready group Ready, if one does. Then it's the one from the lowest station, then to the highest, and then the one whose sorted letters come first in the alphabet.

- While the van is in, each group in the outlook that isn't Ready by the trips already sent has this button. It puts back any unsent trip, and loads the van.
- A suggestion is a hint, so its group rides for free whether or not the load is sent.
- If no haul would do, the group's row says "No van load can get them ready." until the game next changes. That costs nothing, and leaves the open card as it was.

### Hints and coarse words

Hint lines up a word for the open card's group. If a group walks when it could have ridden, its notice and the logbook say that a word "would have done." In site/src/words.stet, 23 listed words are *coarse*. Those and 16 unlisted words there are *unfit* to be shown.

12. **The word for a hint, or for "… would have done.", is never coarse,** even in an old saved game. The group could ride it from the bikes at its station, and no word there pays more but a coarse one. A group that could ride is given no word exactly when all of its words are coarse.
13. **No new game, daily or practice, has an unfit word in docks that are side by side,** read from left to right. Each station has the letters that were drawn for it, and they stand as drawn unless that would spell such a word.

- Of two words that pay the same, the game offers the first in the alphabet.
- Hints pass over only the 23, and only whole words count, so BUMP and TITLE are fine. There's no setting for this.
- A player who spells a coarse word rides it at its usual fare. It's shown like any other word that was ridden, as is one that an older version's hint lined up.
- Coarse words count toward "Can ride", the outlook's marks and a suggested load, none of which names a word. So a suggested load may leave its group just such a word.
- If a group can make only coarse words, Hint says "There's no hint for these letters.", costs nothing and leaves the card's bikes as they were. If that group walks, the reason is "They could have ridden."
- A station that would be dealt an unfit word has its letters turned round, with the vowels moved to the right-hand end. A new day's bikes fill the docks from the left with no gap. The map and the cards show them in that order, even after the last game's Shuffle.

### Last chances

A group on its last chance isn't in the outlook, so the card warns of what a trip would do to its badge instead.

14. **Sending a trip changes the badge of another group on its last chance exactly as the card's list says.** The list has every such group whose badge would change, for better or worse, and no other. Each is there once, in order of coming, with its badge before and after. They come before the outlook's changes, and are listed at 5 pm too. A trip that couldn't go lists none.

- The trip can still be sent, and the choice of a suggested load takes no account of those groups.

## Limits

1. **Next hour doesn't send a ready trip for you,** since that couldn't be undone.
2. **Two tabs saving at once, or a killed browser, may lose moves.** If a tab saves before it has heard of another's save, the earlier move is lost, and both then show the same legal game. A browser that's killed can lose the last minute.
3. **A new day replaces a finished one,** with its report and logbook. Only a day that's still under way gets a warning.
4. **The word list is incomplete.** Its 15,000 or so words, in site/src/words.txt, were compiled for this game and weren't checked against a dictionary. "Impossible" always means by this list, which lacks ADZE, OBI and LIMNED among others. A word can be added. Removing one, or changing which letters are drawn or in what order, would make a saved game silently skip the moves that no longer fit.
5. **Three stars aren't promised.** Nothing checks that a day allows them.
6. **Trips and Shuffle may spell an unfit word by chance.** Only the deal is kept free of them.
7. **On a later date the page opens the saved day.** It shows that day's date only in Start a day and in the copied result.
8. **Small screens have rough edges.** On a small phone that's on its side, the title is cut and the notices can be out of sight. At 320 pixels wide the page can overflow. Toasts can cover a group on a small tablet. "The game had moved on in another tab" is a toast on a phone too.
9. **A hint may offer an odd word.** It may be much like the coarse ones, such as KINKY, or be one of the list's few non-words, such as AROSES.

## Where the proofs stop

- What's shown, what the controls do, and storing the game and reading it back are only tested. That includes whether each card, notice and logbook row has its own group's answer, and whether a button or a key makes its own move and no other. It also includes whether a hint or a suggestion lines up the right bikes, and costs only its own group's fare.
- "Ready" and "Can ride" judge each group alone, so two such groups may need the same bikes or docks.
- The proofs take the word list, the letters and groups that are drawn, each station's number of docks and each letter's value as given.
- They don't rule out a panic, and rule 5 rests on Stet's experimental model of a page.
- It's checked as the page runs that a deal's letters fit their stations, and that its groups come during the day. Otherwise the page panics.

### What the tests cover

Four whole days of random rides, hauls, hints, suggestions, Undos and reloads are compared, after each step, with a plain model that shares only the deal and the word list with the game. Other tests cover the first hour above, the map, the report, the logbook, the word list, old saves, full storage, two tabs, Enter and three sizes of phone. They also check that no control moves under the mouse, and that a doubled or held Next hour ends one hour. No test covers the lost move in limit 2.

Speed has no test. In Chromium a key takes about 5 ms, and the slowest suggestion took 0.35 s over six days of play with the processor slowed four times. The bell is only tested not to break the page, and nobody has listened to it.

## The code

It's all in site/src. These files have the rules, and no vars or views:

| File | What it has |
|-|-|
| fleet.stet | Where each bike is (rules 1 and 2) |
| day.stet | Groups, moves and hours (3, 4, 6, 7 and 12) |
| draft.stet, obstacles.stet | An unsent trip, and whether it can go (5) |
| fares.stet, score.stet | The scoring (8) |
| game.stet | A game's moves, and Undo (9) |
| standing.stet, outlook.stet, preview.stet | Badges and marks, and what a trip would change (10 and 14) |
| suggestion.stet, hauls.stet | The search for a load (11) |
| town.stet, schedule.stet, docking.stet | The stations and the deal (13) |
| words.stet | The word lists, and what a rack can spell |
| rules.stet | The rules once more, for claims to compare the code with |
| lineups.stet, stock_proofs.stet | Proofs about a station's letters and docks |
| layout.stet, wording.stet, summary.stet | Where things are drawn, and what's said about them |

These have the page's state, and draw it:

| File | What it has |
|-|-|
| app.stet | The page, and which code may change the saved game |
| saved_game.stet | The browser's storage, and other tabs |
| state.stet | The day that's shown |
| card.stet, hints.stet | The open card, Hint and Suggest a load |
| hour.stet, notices.stet | Ending an hour, and telling who walked |
| keys.stet, enter.stet | The keys, and what Enter does |
| screen.stet, bell.stet | The small screens' media queries, and the sound |
| map.stet, crowds.stet, scenery.stet, landmarks.stet | The map |
| desk.stet, outlook_panel.stet, report.stet | The desk beside it |
| groups.stet, van.stet, picker.stet, send_off.stet, badge.stet | The cards |
| masthead.stet, help.stet, logbook.stet, new_day.stet | The toolbar and its dialogs |

The tests of x.stet are in x.tests, and the page tests share the helpers in playing.tests. whole_days.tests plays the page against the model in model.tests. tabs.tests, coarse.tests and deal.tests each follow one subject through several files.

Never merge a spec function, rules.stet or model.tests with the code that it checks. That's why the coarse and unfit words are written out in words.stet, rules.stet and model.tests, and a change to them has to be made in all three.

The compiler checks that only `card.send_draft`, `hints.take_hint` and `hour.end` make moves, and that nothing else but `saved_game.undo` and `saved_game.start` writes to the saved game. It also checks that a preview changes nothing, and that a suggestion changes the game only through `take_hint`.

The page uses Stet's look, icons, dialogs, toasts, tooltips, shortcuts and data table. It leaves out these parts that might have fitted:

- extra/data_table isn't used for the outlook, which is at most six short lines in a fixed order. On a phone it would make each of them a card.
- Toasts aren't used for a phone's notices of who walked. They float, and would always cover some part of a page that scrolls.
- extra/undo keeps copies in memory. Here Undo has to outlast a reload and leave hints in place, so it removes a move from the saved list.
- extra/sortable puts rows in order by dragging. A word has at most six letters, and typing or tapping them again is quicker.
- extra/zoomable would take the map's drags and double clicks, which a phone needs for scrolling and for picking bikes. The desk shows a station's letters at full size instead.
