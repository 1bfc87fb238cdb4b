# Reviews

## 2027-01-09, at 85a75b0

Tried in Chromium: a mouse, a finger and the keys, on a laptop's window and a phone's, paused and running, and the ticket's case 7 on a touch screen. Tried in uncommitted tests: five days left alone, every volcano awake, ash over the whole sky with limits of 0 to 2, one sector covering the map and then restored, five busy sectors closed in turn, and ten new seeds of meddling and Go first against the slow models. No proved rule broke, nothing panicked, every sector drained, and no aircraft touched ash in the five days. Pressing Go first at every tick kept "saved or cost" within the chance that README.md gives.

### Bugs

**1. Go first can get another flight called off, though that one could have left two minutes later.**

- Input: leave the page alone, and pause at 18:54. Copenhagen's board has a flight to Stockholm that has waited 4 h 52 and is booked for 19:14. On Helsinki's board open the flight to Bergen, press Go first, and let the clock run.
- Right answer: the Stockholm flight asks again, and is booked for 19:16, when one of the routes on its card is clear and has room. The ticket says that those in the way "ask again at once". README.md says so too, "whatever canceled it", and the flight's own card says that "it will look for another". README.md also gives up on a flight with no booking after four hours, but this one had a booking until the press.
- What it did: Bergen's card said "1 flight gave way". At 18:56 the Stockholm flight was gone, and its card read "Copenhagen to Kyiv", with 0 min lost. It counts as called off.
- It's common. Each flight that a sector was holding was sent in a copy of the world, every eight minutes of a day left alone. Of the 1,157 presses that moved one, 202 called off another flight, and in 164 that flight still had a slot on one of its routes.
- A small case: a clear sky, Spain's limit at 1, and twelve flights from Madrid to Rome due out at 12:00. At 16:04 send the one that's booked for 16:40. The one that had 16:12 should take 16:40. It's called off, and its aircraft takes 16:40 for Amsterdam.

**2. On a phone, a tap right on an aircraft can open a sector's card.**

- Input: in a window of 390 by 780, pause as the page opens, at 14:48. Tap the flight from Algiers to Rome at (156, 527), or the one from London to Algiers at (122, 431).
- Right answer: that flight's card, as README.md says under "Tap a flight". No label, airport or volcano is drawn at either place. The only sector label on the screen is the Alps' 36/36.
- What it did: it opened "Balearics sector", and "France sector". At that moment 25 of the 318 aircraft open the card of a sector whose label isn't shown, and 36 do in a window of 320 by 480.

### For the owner to decide

- **Should Ash be blamed for a sector that you closed?** Set Sweden's limit to 0 as the page opens. Rome to Stockholm, which otherwise has a clear detour booked for 14:52, now gives its cause as Ash. After six hours the Delays card says that your limits cost 279 h 30, but gives Sweden only 80 h 08. Ash has 650 h, against 436 h in the unseen fleet, under the same ash. That follows README.md's rule, but it hides most of what the closure did.
- **Should a flight try once more before it's called off?** Apart from bug 1, 16 of the 116 flights that were called off in a day left alone had a slot on one of their routes at that moment.
- **Should "+0 min" name a long detour?** Set the Rhine's limit to 5 as the page opens. At 15:08 the card of Oslo to Munich has no Direct row, and calls its booked route "+0 min". That route takes 88 minutes longer than the direct one.

## 2027-01-09, a second review, at a669592

Tried in Chromium: taps and pinches near the volcanoes and the cards, a tablet, phones held sideways, held keys, the focus on a board as its flights leave, a drag let go over a panel, losing the GPU in the middle of a stroke, a hidden tab, and memory over a day and a half with both fleets, which stayed near 36 MB. Tried in uncommitted tests: ten days after a limit was changed and restored, two days of repeated smears, and every flight's card at every tick of a day of meddling and Go first. Each card's chosen route was the earliest on it, and nothing panicked. The touch screen was emulated. Unless it says otherwise, each input below starts paused as the page opens, at 14:48.

### Bugs

**1. A finger's tap on the map also presses whatever its card puts under that finger, which can wipe out your borders and limits.**

- Input: on a touch screen of 768 by 1024, tap Poland's label at (566, 513), set its limit to 50, and close the card. Then tap the Atlantic at (185, 534).
- Right answer: the Atlantic's card opens and nothing else changes. README.md says that a tap on a sector shows its card.
- What it did: the same tap pressed "Restore every border and limit", and Poland went back to 34. There's no undo. A tap at (200, 457) moves the slider instead, and sets the Atlantic's limit from 10 to 46. Both happened in a page test, and again under `stet run` with the real clock.
- On a phone of 390 by 780, a tap on the Bosporus sector at (355, 442), or on the flight from Istanbul to Milan at (359, 470), presses Close, so no card shows. With the map moved down by 100 pixels, a tap at (300, 590) sets the Aegean's limit from 16 to 53, and one on Madrid at (66, 590) opens a flight and not the board. A mouse does the right thing at all four places.

**2. A pinch with one finger on a volcano uses the tool, and doesn't zoom.**

- Input: on a touch screen of 390 by 780, with Ash held, put one finger on Puy de Dôme at (136, 434) and another at (184, 402). Spread them to (76, 474) and (284, 342).
- Right answer: the map zooms, as it does when the first finger starts 20 pixels to the left. README.md says that "a pinch zooms, whichever tool you hold".
- What it did: it didn't zoom, and the second finger smeared ash across Germany and Poland. Frankfurt closed, and six minutes later 29 flights were diverted, against none after the other pinch. With Borders held, it pushed the Rhine's border and left the Rhine draining.

**3. On a phone, a tap on Reykjavík stills the volcano.**

- Input: in a window of 390 by 780, tap the middle of Reykjavík's disc, at (33, 179). The volcano's triangle is drawn apart from it, below and to the right.
- Right answer: Reykjavík's departure board, as README.md says under "Tap an airport".
- What it did: no card opened, and Eyjafjallajökull stopped erupting. The same happens at 375 by 667, 360 by 740 and 844 by 390. The disc's upper left edge does open the board.

**4. On a phone that's held sideways, the tools can be below the window.**

- Input: open the page on a touch screen of 780 by 280, which is about what a phone of 780 by 360 has left under a browser's bars.
- Right answer: Wipe, Borders and Move can be reached. README.md provides for a phone that's held sideways.
- What it did: the tools begin at 287 pixels down, and a swipe doesn't scroll to them. They only show while a card is open, and that card is then 51 pixels tall.

**5. With the cursor hidden, the arrows and + often do nothing.**

- Input: press Right or + as the page opens. Or click Move in the toolbar, and then press them.
- Right answer: the map pans or zooms. README.md says "While the cursor is hidden they pan the map, and + and - zoom it either way", and excepts only a card that has the focus.
- What it did: the map stayed still. Right did pan it after a click on the map, or after C twice.

### For the owner to decide

- **Is 7% the right warning for chance?** README.md measured two days, and gives that figure for "later on". Set the Rhine's limit to 37, and restore it two hours later. At 126 hours from the opening, which is 17 minutes of watching, the fleets differ by a cost of 104 hours, or 19% of the total, though they've had the same limits for five days. With the Alps at 35 instead, they differ by a saving of 76 hours, or 16%, at 174 hours.
- **Should the flights that are nearest to new ash plan first?** They take turns without regard to that. Smear from Dublin to Istanbul while paused, and let the clock run. Of the 169 flights that it threatens, 9 touch ash that they keep clear of if all plan before the next tick. Three shorter smears gave 1, 1 and 2.
- **Should a tap just beside an airport open its board?** An aircraft can be missed by 13 pixels, but an airport only counts inside its disc. At 390 by 780, a tap 5 pixels left of the middle missed 13 of 37 airports, among them Paris, Amsterdam and Dublin.
- **Should a held key repeat P and D?** Each repeat toggles again, so a long press may leave the clock running or the Delays card shut.
