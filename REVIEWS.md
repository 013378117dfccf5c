# Reviews

## 2027-01-09, of 3aaa6ce

One small bug. Nothing wrong was found in routes, deliveries, postmarks, the rush's places or the news.

### Bug: on a phone, one tap too many on "Put it off" costs a star

- **Input.** Use a touch screen of 360 by 740, with nothing saved. In ordinary Thaw, book nothing until
  Wednesday 10, and then book Bruno's card to Brine. Scroll until "Put it off" is just above "Send the night
  mail". Tap the left half of "Put it off", and 0.7 seconds later tap the same spot. Play on to Friday 12.
- **Right answer.** The first tap moves the card to the line's last bag. The second finds the button disabled
  and does nothing, as an extra Enter does, and the card earns two stars. Putting a card off must cost no star,
  and the button must be easy to press at this size (TICKET.md).
- **What it did.** After the first tap the orders jumped up by 66 pixels. "Ask the clerk", which had been out of
  sight, came under the finger, and the second tap pressed it. That can't be undone. Bruno's card was
  delivered with "☆ The clerk helped", for one star. With only the first tap it gets two.
- It also happens on Monday 1, with Odile's card booked to Brine, on the tenth tap. Three taps 0.3 seconds
  apart do it on Wednesday 10. A plain double tap doesn't, and nor did putting off a card for Inkle.

### For the owner to decide

1. **Should "Put it off" pass over a full bag without a word?** In Thaw's rush on Wednesday 3, put Odile's and
   Bruno's cards in the Inkle bag of Fri 5. Book Pim's to Inkle, Jetsam and Kettle, and put it off once. It now
   leaves on Mon 8, and "Undo a bag" doesn't bring Wednesday's bag back. README.md gives this rule, but the
   ticket says "the next bag", and choosing a full bag in any other way asks a question.
2. **Should it say why it's disabled?** In Thaw on Monday 1, book Odile's card to Inkle and Eider, and put it
   off three times. It leaves on Mon 8 and the button is disabled, though the line has a bag on Wed 10. The
   onward bag wouldn't fit in the season. The ticket doesn't give that reason, and the desk doesn't show it.
3. **Should three quick presses count as one?** Three taps on "Put it off", 0.3 seconds apart, move the card
   by one bag. The ticket says that each press counts, apart from a double click.
4. **Should the player be told when the save can't be read?** With the saved text cut short, or one move in it
   misspelled, the page opens on Monday 1 of Thaw with no games, no scores and no notice. The next move replaces
   the save. The old text stays under the key "please-forward.unread", which the page never offers. I only got
   there by editing the save.
5. **Will the site ever go back to a build from before the rush?** I served ba2c949 over this build, and one
   move in it dropped the saved rush, with no notice. A tab that had merely stayed open on that build did no
   harm: it said that it couldn't save.

### What was tried

All of it but the seasons was done to the built site, in Chromium.

- 39 random games, ordinary and rush, in seven seasons, with reloads and two tabs taking turns. Some 4,900 steps
  and 39 cards' postmarks agreed with a separate model of booking, putting off and taking a place.
- Seasons 2 to 9,999: travelers keep to the timetable, what the office has been told about today is true, each
  hint has one answer, and every star of the ordinary game can be won.
- What comes under the pointer after a press, at three sizes of window, and double clicks where that was
  another order. Dragging, the keyboard, a held Enter, Escape through the news, and small windows.
- Two tabs booking at the same instant: one booking is kept, and both tabs show the same.
- A save that puts three cards in a rush's bag: the third is turned away. Full storage: the page says so,
  and saves everything once there's room. A save of 300 long games: a move takes a quarter of a second.

## 2027-01-09, a second review, of 639f676

Two small bugs, both mostly on phones. Neither loses a game or a score. The code hasn't changed since the
review above, so its bug and its questions still stand.

### Bug: a card that's dropped on "Send the night mail" goes into a bag that's hidden behind it

- **Input.** Use a touch screen of 360 by 640, with nothing saved, and don't scroll. The coach says to drag
  Odile's card into the bag for Marram, and no bag is in view. Rest a finger on her card, drag it down, and
  let go in the middle of "Send the night mail".
- **Right answer.** The card still says "Needs a bag". A card is booked by a drop on a bag or its town
  (README.md), and this was neither. A drop on a town that has been zoomed out of sight is refused.
- **What it did.** It booked the card into tonight's ship to Inkle, away from Odile, and saved that. "Undo a
  bag" takes it back until the night mail goes. A drop on "Next card" books it to Brine.
- It happens at 360 by 740 too, where the buttons hide only the foot of each bag. At 1366 by 768, with the map
  zoomed in and Brine's dot moved up behind the coach's line, a drop on the coach's words books Brine.

### Bug: on a phone, the album opens with the season's result out of sight

- **Input.** At 360 by 740, play ordinary Thaw to its end, taking the clerk's advice on every card each day.
- **Right answer.** The album opens at its top, with "The end of Thaw 1903" and "★ 9 of 15. You are appointed
  Senior Sorter." That's the result of the game, and the rank is shown nowhere else.
- **What it did.** It opened scrolled to its foot, showing only the last four cards and the buttons. The result
  was 132 pixels above the window, so a player who presses "On to Blossom" never sees it. Scrolling up finds it.
- "Open the album" does the same. So do each of the first four seasons at 360 by 740 and 390 by 844, and
  Harvest at 1366 by 657. In Harvest on a phone, the result is over 1,000 pixels up. At 1366 by 768 it's in view.

### For the owner to decide

1. **Should a double click on the map book a bag?** A double click zooms the map. On a town that the card can
   reach, it zooms in and also books the card there. Try Inkle on Monday 1 of Thaw.
2. **Should the orders look disabled during the night?** For the second and a half after "Send the night mail",
   the bags fade, but "Hold in", "Undo a bag", "Put it off" and "Ask the clerk" stay enabled. An order given
   then is too late, as README.md says, and is dropped without a word.
3. **Should a night count if it's interrupted?** Reload during it, or choose any game under "Seasons", even the
   same one. The day hasn't ended, and its bags haven't left. No booking is lost.

### What was tried

All of it but the pinned seasons was done to the built site, in Chromium, with touch emulated.

- Double clicks and double taps on "Carry on" and "Redirect from", where another telegram or "Ask the clerk"
  comes under the pointer. The second press does nothing.
- Dragging by finger, a drag that the browser cancels, and panning and pinching the map from a town.
- Seasons 1 to 30, for their first 12 days, at 360 by 740 and 1366 by 768. No tag on the map is cut off or hides
  another tag or a town's name, and each telegram opens with its sender in view.
- Some 4,300 random clicks, taps, keys and turns of the screen, in four sizes of window. The page raised no
  error, lost no move or best score, and showed the same cards after each of 86 reloads.
- Going back to the page after another tab has played, storage that's blocked or cleared, a save with no
  news or rushes in it, and news that comes up over the timetable.
- The timetable's search, dark mode, forced colors, and a phone on its side. Three blemishes: a scroll bar
  clips the timetable's "Nights", dark forced colors make the postmarks faint, and on a phone the bottom
  buttons dip by 37 pixels for a quarter of a second when four new bags come out.
- The pinned seasons come out the same as JavaScript (`stet test --js`). With the processor slowed six times,
  seasons 4, 50, 777 and 9,999 each open in under a second.
