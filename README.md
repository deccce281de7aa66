# All the Vowels Roll Downhill

A word game in a web page. You run a bike share whose bikes are letters, in a town of six stations on a hill. Each group of riders needs a word of its own size, spelled from the bikes at its station. It rides off as that word, and leaves the letters at its destination. Most trips go downhill, so the harbor fills with vowels while the summit is left with a V and two Ks, and one small van is all that you have to haul them back.

    stet run --watch    # serves it at http://127.0.0.1:8080
    stet test           # needs Node 22.15 or later, and Chromium
    stet release        # writes the site to site/dist

It's written in Stet, whose pages are experimental. This one has been tried only in Chromium.

## How to play

Choose a group, type or tap its word, and press Enter or Ride. Load and send the van if you like, and press Next hour to watch everything go. There's no timer. The ? button has the rules and the keys.

- A day runs from 8 am to 6 pm and brings 26 groups of two to six, of which 19 go downhill. A group waits for the hour that it comes in and the next, or until closing, and then walks. It can't use letters that arrive as that last hour ends. If only those would have made a word, the reason that's given is "Their letters came too late."
- Every trip arrives when its hour ends. It reserves its docks as it leaves, and the docks that it leaves are free at once, so the order in which you send trips matters.
- The van takes up to four bikes from any station to any other, once an hour. It needs docks too.
- After a click or a tap in a card or on the map, or when no button has the focus, Enter does what Ride or Send the van does. A button that was reached by Tab is pressed by Enter or Space.
- Next hour waits if the open card has a trip that could go: send it, or put its bikes back. One that's unfinished, or couldn't go, is put back for you. So is any trip when you open another card, reload, or make a move in another tab.
- Carrying 50%, 65% and 80% of the riders earns one, two and three stars.
- Every rider pays the sum of the word's letters. A hint lines up the best-paying word that isn't coarse, but that group then rides for free, even after an Undo.
- Undo goes back to the start of the hour. A word can be used any number of times.
- Everyone gets the same day on the same date, and there are random practice days. The browser keeps one game, which all of its tabs share. In a tab that has missed another's moves, the next move only brings it up to date.

The 15,000 or so words in site/src/words.txt were compiled for this game, and weren't checked against a dictionary. "Impossible" always means by this list.

### Coarse words

- The game never offers any of the 23 coarse words in site/src/words.stet. Hints pass over only those, and only whole words count, so BUMP and TITLE are fine. There's no setting for this.
- A hint, and "… would have done." in a notice or the logbook, give the best-paying of the other words, and of two that pay the same, the first in the alphabet. That goes for a game that was saved earlier, too.
- They're still listed words. A player who spells one rides it at its usual fare, and it's shown like any other word that was ridden, as is one that an older version's hint lined up. They count toward "Can ride", the outlook's marks and a suggested load, none of which names a word.
- A group that can make only coarse words is still "Can ride", and Ready in the outlook, and a suggested load may leave it just such a word. Asking for a hint says "There's no hint for these letters.", costs nothing and leaves the card's bikes as they were. If it walks, the reason is "They could have ridden."
- As a day is dealt, daily or practice, no station's bikes have one of the 23 side by side from left to right, on the map or in a card. Nor do they have any of the 16 unlisted words in site/src/docking.stet. A station that would have one keeps its letters, turned round and with the vowels moved to the right-hand end. The other stations keep their order.

### The outlook

- The outlook lists every group that would be waiting if the hour ended now, in order of coming. Each is marked Ready, No docks (a word, but too little room) or No word, judged alone once this hour's trips have arrived. Next hour's newcomers also stand on the map. Nothing is shown of later hours, and the 5 pm hour has no outlook.
- While the open card has a trip that could go, the outlook is shown as if it had been sent, and the card names each group whose mark would change. The waiting cards' badges still describe the present.
- Before those lines, and at 5 pm too, the card names every other waiting group on its last chance whose badge would change, for better or worse, in order of coming. The trip can still be sent, and the choice of a suggested load takes no account of those groups.
- While the van is in, each group in the outlook that isn't Ready by the trips already sent has Suggest a load. It puts back any unsent trip, and loads the van with a haul that makes the group Ready. That's the one with the fewest bikes; then one that leaves every other Ready group Ready, if there is one; then from the lowest station; then to the highest; and then the one whose sorted letters come first in the alphabet.
- A suggestion is a hint, so its group rides for free whether or not the load is sent. A hint may be for a group that comes next hour, but no later.
- If no haul would do, the group's row says "No van load can get them ready." until the game next changes. That costs nothing, and leaves the open card as it was.
- On a phone, the notices of groups that walked hide no bike or control. They stand under the score until the next hour, or a reload. A larger screen has toasts.

## Limits

1. **Next hour waits for a ready trip.** It doesn't send it, since that couldn't be undone.
2. **Two tabs saving at once, or a killed browser, may lose moves.** If a tab saves before it has heard of another's save, the earlier move is lost, and both then show the same legal game. A browser that's killed can lose the last minute.
3. **A new day replaces a finished one,** with its report and logbook. Only a day that's still under way gets a warning.
4. **The word list is incomplete.** ADZE, OBI and LIMNED are among the words that it lacks, so a group can be "impossible" when a player sees a word. A word can be added. Removing one, or changing which letters are drawn or in what order, would make a saved game silently skip the moves that no longer fit.
5. **Three stars aren't promised.** Nothing checks that a day allows them.
6. **Trips and Shuffle may spell a coarse word by chance.** Only the deal is kept free of them.
7. **On a later date the page opens the saved day.** It shows that day's date only in Start a day and in the copied result.
8. **Small screens have rough edges.** On a small phone that's on its side, the title is cut and the notices can be out of sight. At 320 pixels wide the page can overflow. Toasts can cover a group on a small tablet. "The game had moved on in another tab" is a toast on a phone too.
9. **A hint may offer an odd word.** It may be much like the coarse ones, such as KINKY, or be one of the list's few non-words, such as AROSES.

## The rules that it keeps

### Proved

These hold for every state of the town and every move. The first three are the spec's. They're proved of what the game works out, and that the screen shows it is only tested.

1. **Every bike is at one station, on one trip or in the van.** No move adds a bike, loses one or changes its letter. The van has one load at a time, of at most four bikes.
2. **A trip starts only if its destination has room reserved for it.** Each of its bikes has a dock of its own there, and parks in it on arrival.
3. **A waiting group is "Impossible" exactly when no listed word can be made at its station.** It "Needs docks" exactly when there's a word but no room. Otherwise it can ride any listed word of its size that the bikes there can spell. A group that walks gets "No word could be made." exactly when there was no word as its last hour ended, even with the bikes that arrived then. It may have had one earlier.
4. **A move is accepted exactly when the rules allow it,** and one that's refused changes nothing. The day has to be open. A ride needs a waiting group, a listed word of its size in bikes that are parked at its station, and room at its destination. A haul needs the van to be in, one to four parked bikes, and another station with room. A hint needs a group that's waiting or comes next hour.
5. **A card lets a trip go exactly when rule 4 allows it.** While it has an empty seat, it takes any bike that's still at its station. No hour ends while the open card has a trip that could go.
6. **The van hauls once an hour, and trips arrive only as the hour ends.** A ride or a haul moves only its own bikes, and a hint moves none. The end of an hour lands every trip, and moves the clock on by one.
7. **A group waits for the hour that it comes in and the next,** or until closing. It never walks sooner or stays longer. Once it has ridden or walked, no later move changes that, though Undo can take back a ride.
8. **The score adds up.** Each rider pays the sum of the word's letters, or nothing after a hint. The totals are the sums over the groups, and the stars come at 50%, 65% and 80%.
9. **A saved game is the deal and the moves that were accepted,** and opening it plays them again by these rules. Undo removes this hour's latest ride or haul, and never a hint or the end of an hour.
10. **The outlook comes true.** End the hour, and just the groups that it listed are waiting, in that order. Ready becomes "Can ride", No docks becomes "Needs docks", and No word becomes "Impossible". A trip has a preview exactly when it could go, and the preview is the outlook that sending it would give. Its changes are just the groups whose marks would differ.
11. **A suggested load can be sent, and makes its group Ready.** It's the first such haul in the order given under "The outlook". If none is found, then no allowed haul makes that group Ready.
12. **The word for a hint, or for "… would have done.", is never one of the 23 coarse words,** even in an old saved game. The group could ride it from the bikes at its station, and no word there pays more but a coarse one. A group that could ride is given no word exactly when all of its words are coarse.
13. **No new game has one of the 23 coarse words, or of the 16 others, in docks that are side by side.** Each station has the letters that were drawn for it, and they stand as drawn unless that would spell such a word.
14. **Sending a trip changes the badge of another group on its last chance exactly as the card's list says.** The list has every such group whose badge would change, and no other, once each and in order of coming, with its badge before and after. A trip that couldn't go lists none.

### Where the proofs stop

- **What's shown, and what the controls do, is only tested.** That includes whether each card, notice and logbook row has its own group's answer, and whether a button or a key makes its own move and no other. It also includes whether Hint and Suggest a load line up the bikes that were chosen, cost only that group its fare, and cost nothing when they have no answer.
- **Storing the game in the browser, and reading it back, is only tested.** A saved move that the rules now refuse is skipped without a word.
- **Rules 10 and 11 leave out a group on its last chance,** since it isn't in the outlook. A trip, even a suggested one, can take that group's letters or docks. Rule 14 only warns of it.
- **"Ready" and "Can ride" judge each group alone, and count coarse words.** Two such groups may need the same bikes or docks, and a suggested load may give its group only a coarse word.
- That a tie between words goes to the first in the alphabet is only tested.
- The proofs take the word list, the letters and groups that are drawn, each station's number of docks and each letter's value as given.
- They don't rule out a panic, and rule 5 rests on Stet's experimental model of a page.

### Checked as it runs

A deal's letters have to fit their stations, and its groups have to come during the day. Otherwise the page panics.

### Only tested

- That the page draws what the rules say, and that its controls make the moves that they name. Four whole days of random rides, hauls, hints, suggestions, Undos and reloads are compared, after each step, with a plain model that shares only the deal and the word list with the game. Other tests read back the bikes on the map, the report and the logbook.
- That a phone's notices cover no bike or control, at three sizes of screen, and that at 390 by 800 a trip's changes are in view with the button that sends it.
- The letters' values and the form of the word list, and that it has some 500 everyday words.
- The deal. That a new day's bikes fill the docks from the left with no gap, and that a card shows them in that order, even after the last game's Shuffle.
- That games saved by earlier versions open as they stood.
- That Enter does what the open card's button does after each kind of click, and presses a button that was reached by Tab.
- That no kind of control moves away or shrinks under the mouse.
- That one press of Next hour ends one hour, even if it's doubled or held.
- That the browser keeps the save, that play goes on when its storage is full, and playing in two tabs, including one that has fallen behind. No test covers the lost move in limit 2.

Speed has no test, and was measured in Chromium. The slowest suggestion took 0.25 s in towns that were made to be hard, and 0.35 s over six days of play with the processor slowed four times. A key takes about 6 ms, or 8 ms if it brings up a preview.

The bell is only tested not to break the page. Its notes and their level have been measured in Chromium, but nobody has listened to it.

## The code

It's all in site/src. These files have no vars or views:

| File | What it has |
|-|-|
| fleet.stet | Where each bike is, and rules 1 and 2 |
| day.stet | Groups, moves and hours, and rules 3, 4, 6, 7 and 12 |
| rules.stet | The rules of play once more, for claims to compare the code with. Never merge it with that code |
| words.stet, lineups.stet | What a rack can spell, and the proofs that counting its letters finds just those words |
| docking.stet | The order in which a new day's bikes stand, and rule 13 |
| town.stet, schedule.stet, fares.stet, score.stet | The stations, the deal and the scoring, and rule 8 |
| game.stet, draft.stet | The saved game with its Undo, and a trip that's being put together, and rule 9 |
| outlook.stet, arrivals.stet | The outlook and its preview, and rule 10, with the proofs of what trips do to a station's letters and docks |
| last_chance.stet | What a trip would do to the groups on their last chance, and rule 14 |
| suggestion.stet, hauls.stet | The search for a load, and rule 11. Never merge the spec functions in hauls.stet with that search |
| layout.stet, wording.stet, summary.stet | Where things are drawn, and what's said about them, and the page's check in rule 5 |

The 23 coarse words are written out in words.stet, rules.stet and model.tests, so a change to them has to be made in all three. The 16 others are in docking.stet, rules.stet and model.tests.

state.stet holds the game and the draft. map.stet draws the town, desk.stet the controls beside it, and masthead.stet the toolbar, each with the help of the views that it imports. model.tests has the plain model, and state.tests plays the page against it.

Rule 5 starts at `state.send_draft` and at a draft's methods. The compiler checks that only `send_draft`, `take_hint` and `end_hour` make moves, and that nothing else but `undo` and `start` writes to the saved game. It also checks that a preview changes nothing, and that a suggestion changes the game only through `take_hint`.

The page uses Stet's look, icons, dialogs, toasts, tooltips, shortcuts and data table. It leaves out these parts that might have fitted:

- extra/data_table isn't used for the outlook, which is at most six short lines in a fixed order. On a phone it would make each of them a card.
- Toasts aren't used for a phone's notices of who walked. They float, and would always cover some part of a page that scrolls.
- extra/undo keeps copies in memory. Here Undo has to outlast a reload and leave hints in place, so it removes a move from the saved list.
- extra/sortable puts rows in order by dragging. A word has at most six letters, and typing or tapping them again is quicker.
- extra/zoomable would take the map's drags and double clicks, which a phone needs for scrolling and for picking bikes. The desk shows a station's letters at full size instead.
