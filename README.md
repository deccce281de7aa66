# All the Vowels Roll Downhill

A word game in a web page. You run a bike share whose bikes are letters, in a town of six stations on a hill. Each group of riders needs a word of its own size, spelled from the bikes at its station. It rides off as that word, and leaves the letters at its destination. Most trips go downhill, so the harbor fills with vowels while the summit is left with a V and two Ks, and one small van is all that you have to haul them back.

    stet run --watch    # serves it at http://127.0.0.1:8080
    stet test           # needs Node 22.15 or later, and Chromium
    stet release        # writes the site to site/dist

It's written in Stet, whose pages are experimental. This one has been tried only in Chromium.

## How to play

Choose a group, type or tap its word, and press Enter or Ride. Load the van if you like, and press Next hour to watch everything go. There's no timer. The ? button has the rules and the keys.

- A day runs from 8 am to 6 pm and brings 26 groups of two to six, of which 19 go downhill. A group waits for the hour that it comes in and the next, or until closing, and then walks.
- Every trip arrives when its hour ends. It reserves its docks as it leaves, and the docks that it leaves are free at once, so the order in which you send trips matters.
- The van takes up to four bikes from any station to any other, once an hour. It needs docks too.
- Carrying 50%, 65% and 80% of the riders earns one, two and three stars. Nothing checks that a given day allows all three.
- Every rider pays the sum of the word's letters. A hint lines up the best-paying word, but that group then rides for free, even after an Undo.
- Undo goes back to the start of the hour. A word can be used any number of times.
- Everyone gets the same day on the same date, and there are random practice days. The browser keeps one game, which all of its tabs share.

The 15,000 or so words in site/src/words.txt were compiled for this game, and weren't checked against a dictionary. Some real words are missing, and "impossible" always means by this list.

## The rules that it keeps

These are proved, for every state of the town and every move.

1. **Every bike is at one station, on one trip or in the van.** It's never in two of those, or on a trip twice. No move adds a bike, loses one or changes its letter. The van has one load at a time, of at most four bikes.
2. **A trip starts only if its destination has room reserved for it.** Each bike on a trip holds a real dock at the destination, which no other bike holds, and it parks in that dock when it arrives.
3. **A group is called impossible only when no listed word can be made at its station,** and always when none can. A full destination is reported separately. The same rule is proved from the player's side: if any choice of bikes would be accepted for a group, that group isn't called impossible.

It's also proved that, while the day is open, a waiting group's ride is accepted exactly when its bikes are parked at its station, spell a listed word of its size, and have room at its destination. A move that's refused changes nothing. The proofs are about calls that return, and don't rule out a panic.

These are only tested:

- That the page draws what the rules say, including the "Impossible" label, and that its controls make the moves that they name. Page tests read back the bikes on the map, the reserved docks, the score, the forecast, the report and the logbook.
- The deal, the fares, the stars, when a group walks, and that trips arrive only as an hour ends, which is what limits the van to one haul an hour.
- That the word that a hint offers can be lined up and ridden.
- Undo, saving, and playing in two tabs. A save has just the deal and the moves, which are replayed through the proved rules.

The bell is only tested not to break the page. Nobody has listened to it.

## The code

It's all in site/src. These files have no vars or views:

| File | What it has |
|-|-|
| fleet.stet | Where each bike is, and rules 1 and 2 |
| day.stet | Groups, moves and hours, and rule 3 |
| words.stet, lineups.stet | What a rack can spell, and the proof that counting its letters misses no word |
| town.stet, schedule.stet, fares.stet, score.stet | The stations, the deal and the scoring |
| game.stet, draft.stet | The saved game with its Undo, and a trip that's being put together |
| layout.stet, wording.stet, summary.stet | Where things are drawn, and what's said about them |

state.stet holds the game and the draft. map.stet draws the town, desk.stet the controls beside it, and masthead.stet the toolbar, each with the help of the views that it imports.

The page uses Stet's look, icons, dialogs, toasts, tooltips, shortcuts and data table. It leaves out three parts that might have fitted:

- extra/undo keeps copies in memory. Here Undo has to outlast a reload and leave hints in place, so it removes a move from the saved list.
- extra/sortable puts rows in order by dragging. A word has at most six letters, and typing or tapping them again is quicker.
- extra/zoomable would take the map's drags and double clicks, which a phone needs for scrolling and for picking bikes. The desk shows a station's letters at full size instead.
