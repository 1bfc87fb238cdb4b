# Reviews

## 2027-01-09, at 85a75b0

Tried in Chromium: a mouse, a finger and the keys, on a laptop's window and a phone's, paused and running, and the ticket's case 7 on a touch screen. Tried in uncommitted tests: five days left alone, every volcano awake, ash over the whole sky with limits of 0 to 2, one sector covering the map and then restored, five busy sectors closed in turn, and ten new seeds of meddling and Go first against the slow models. No proved rule broke, nothing panicked, every sector drained, and no aircraft touched ash in the five days. Pressing Go first at every tick kept "saved or cost" within the chance that README.md gives.

### Bugs

**1. Go first can get another flight called off, though that one could have left two minutes later.**

- Input: leave the page alone, and pause at 18:54. Copenhagen's board has a flight to Stockholm that has waited 4 h 52 and is booked for 19:14. On Helsinki's board open the flight to Bergen, press Go first, and let the clock run.
- Right answer: the Stockholm flight asks again, and is booked for 19:16, when one of the routes on its card is clear and has room. The ticket says that those in the way "ask again at once". README.md says so too, "whatever canceled it", and the flight's own card says that "it will look for another". README.md also gives up on a flight with no booking after four hours, but this one had a booking until the press.
- What it did: Bergen's card said "1 flight gave way". At 18:56 the Stockholm flight was gone, and its card read "Copenhagen to Kyiv", with 0 min lost. It counts as called off.
- It's common. Each flight that a sector was holding was sent in a copy of the world, every eight minutes of a day left alone. Of the 1,157 presses that moved one, 202 called off another flight, and in 164 that flight still had a slot on one of its routes.
- A small case: a clear sky, Spain's limit at 1, and twelve flights from Madrid to Rome due out at 12:00. At 16:04 send the one that's booked for 16:40. The one that had 16:12 should take 16:40. It's called off, and its aircraft takes 16:40 for Amsterdam.

**2. On a phone, a tap right on an aircraft can open a sector's card.**

- Input: in a window of 390 by 780, pause as the page opens, at 14:48. Tap the flight from Algiers to Rome at (156, 527), or the one from London to Algiers at (122, 431).
- Right answer: that flight's card, as README.md says under "Tap a flight". No label, airport or volcano is drawn at either place. The only sector label on the screen is the Alps' 36/36.
- What it did: it opened "Balearics sector", and "France sector". At that moment 25 of the 318 aircraft open the card of a sector whose label isn't shown, and 36 do in a window of 320 by 480.

### For the owner to decide

- **Should Ash be blamed for a sector that you closed?** Set Sweden's limit to 0 as the page opens. Rome to Stockholm, which otherwise has a clear detour booked for 14:52, now gives its cause as Ash. After six hours the Delays card says that your limits cost 279 h 30, but gives Sweden only 80 h 08. Ash has 650 h, against 436 h in the unseen fleet, under the same ash. That follows README.md's rule, but it hides most of what the closure did.
- **Should a flight try once more before it's called off?** Apart from bug 1, 16 of the 116 flights that were called off in a day left alone had a slot on one of their routes at that moment.
- **Should "+0 min" name a long detour?** Set the Rhine's limit to 5 as the page opens. At 15:08 the card of Oslo to Munich has no Direct row, and calls its booked route "+0 min". That route takes 88 minutes longer than the direct one.
