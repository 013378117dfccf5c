# Reviews

## 2027-01-09, of 3aaa6ce

One small bug. Nothing wrong was found in routes, deliveries, postmarks, the rush's places or the news.

### Bug: on a phone, one tap too many on "Put it off" costs a star

- **Input.** Use a touch screen of 360 by 740, with nothing saved. In ordinary Thaw, book nothing until
  Wednesday 10, and then book Bruno's card to Brine. Scroll until "Put it off" is just above "Send the night
  mail". Tap the left half of "Put it off", and 0.7 seconds later tap the same spot. Play on to Friday 12.
- **Right answer.** The first tap moves the card to the line's last bag. The second finds the button disabled
  and does nothing, as an extra Enter does, and the card earns two stars. Putting a card off must cost no star,
  and the button must be easy to press at this size (TICKET.md).
- **What it did.** After the first tap the orders jumped up by 66 pixels. "Ask the clerk", which had been out of
  sight, came under the finger, and the second tap pressed it. That can't be undone. Bruno's card was
  delivered with "☆ The clerk helped", for one star. With only the first tap it gets two.
- It also happens on Monday 1, with Odile's card booked to Brine, on the tenth tap. Three taps 0.3 seconds
  apart do it on Wednesday 10. A plain double tap doesn't, and nor did putting off a card for Inkle.

### For the owner to decide

1. **Should "Put it off" pass over a full bag without a word?** In Thaw's rush on Wednesday 3, put Odile's and
   Bruno's cards in the Inkle bag of Fri 5. Book Pim's to Inkle, Jetsam and Kettle, and put it off once. It now
   leaves on Mon 8, and "Undo a bag" doesn't bring Wednesday's bag back. README.md gives this rule, but the
   ticket says "the next bag", and choosing a full bag in any other way asks a question.
2. **Should it say why it's disabled?** In Thaw on Monday 1, book Odile's card to Inkle and Eider, and put it
   off three times. It leaves on Mon 8 and the button is disabled, though the line has a bag on Wed 10. The
   onward bag wouldn't fit in the season. The ticket doesn't give that reason, and the desk doesn't show it.
3. **Should three quick presses count as one?** Three taps on "Put it off", 0.3 seconds apart, move the card
   by one bag. The ticket says that each press counts, apart from a double click.
4. **Should the player be told when the save can't be read?** With the saved text cut short, or one move in it
   misspelled, the page opens on Monday 1 of Thaw with no games, no scores and no notice. The next move replaces
   the save. The old text stays under the key "please-forward.unread", which the page never offers. I only got
   there by editing the save.
5. **Will the site ever go back to a build from before the rush?** I served ba2c949 over this build, and one
   move in it dropped the saved rush, with no notice. A tab that had merely stayed open on that build did no
   harm: it said that it couldn't save.

### What was tried

All of it but the seasons was done to the built site, in Chromium.

- 39 random games, ordinary and rush, in seven seasons, with reloads and two tabs taking turns. Some 4,900 steps
  and 39 cards' postmarks agreed with a separate model of booking, putting off and taking a place.
- Seasons 2 to 9,999: travelers keep to the timetable, what the office has been told about today is true, each
  hint has one answer, and every star of the ordinary game can be won.
- What comes under the pointer after a press, at three sizes of window, and double clicks where that was
  another order. Dragging, the keyboard, a held Enter, Escape through the news, and small windows.
- Two tabs booking at the same instant: one booking is kept, and both tabs show the same.
- A save that puts three cards in a rush's bag: the third is turned away. Full storage: the page says so,
  and saves everything once there's room. A save of 300 long games: a move takes a quarter of a second.
