# Please Forward

Please Forward is a game for the browser, about aiming for where someone will be. You run the forwarding
office at Farthing, in the islands of the Lesser Perhaps, and everyone that you have a postcard for is on
tour. You send each card by ship and train to meet its traveler, whose plans may change while it's on its way.

## Running it

    stet run --watch    # serves the game at http://127.0.0.1:8080
    stet release        # writes the site to site/dist

It's written in Stet, whose pages are experimental, and it has only been tried in Chromium. To check a change,
run `stet prove --thorough` and then `stet test --thorough --scripts`.

## Delivering your first card

A new game opens on Monday 1 Thaw, with Odile's card in hand. She leaves Brine tonight, and the diary beside
the map has her in Amble from Tuesday to Thursday.

1. Click the bag for **Marram**. The bags that leave Marram come out.
2. Click the bag for **Amble**. The card now says "Meets Odile in Amble, Wed 3".
3. Press **Send the night mail**. Tuesday brings a telegram from Pim, which can wait, so press **Carry on**.
4. Press **Send the night mail** again. The card comes up as "Delivered in Amble, Wed 3", with the postmarks of
   Farthing, Marram and Amble, and earns three stars.

## Playing

What the controls do is only tested.

- To book a card, drag it to a bag or to that bag's town, or click either. The next town's bags then come out,
  so you can book the whole way. The map and the diary set the card's dates beside the traveler's.
- A drop books the card that was lifted or none, and counts only on the part of a bag or a town that's in view.
  A button or the coach's words can hide a town, but what the map itself draws on it doesn't.
- **Later** and **Earlier** step through a line's departures and book nothing. Choosing a town takes the bag
  that's shown for it. The rack goes back to its first bags when the card in hand, its bookings or the day changes.
- **Hold in** stops the card at its next port, **Undo a bag** takes off its last bag, and **Put it off** sends it
  the same way by a later bag. All three stay under the finger, so another tap there gives the same order or none.
- **Ask the clerk** shows a route, and **Do that** books it. It's free to learn that he has no route, or that only
  full bags keep him from one.
- When a telegram changes someone's plans, you can hold their card or redirect it from its next port.
- **Send the night mail** ends the day. Bags leave at dusk, and arrive at dawn one or two days later. The orders
  are disabled during the night, which doesn't count if a reload, a choice of game or another tab's move stops it.
- A double click makes the same moves as one click, except on "Undo a bag", where each press counts.

Some plans only say "by a windmill". Two towns have one, and only one of them is a single ride from where the
traveler was. A due date, or an itinerary that stops short, may hint at a telegram to come. You're meant to
notice such things, though the clerk can't.

## The rules, and which are proved

A proved rule holds for any season and any moves. The file that's named beside it has the claims.

### The brief's four rules

All four of the rules in SPEC.md are proved.

1. **A card travels only on a service that leaves after it has arrived.** Each of its bags leaves from the town
   that it last came to, at dusk on the day that it came or later (journey.stet).
2. **A card's postmarks list its stops exactly.** There's one for each morning so far on which it came to a town,
   starting with the office, in order, and there are no others (journey.stet).
3. **Delivery requires card and traveler to be in the same town.** A card is delivered on the first day when both
   are there, and never otherwise (game.stet).
4. **Suggested routes use only the plans that the office has been told.** The office has the telegrams sent so far
   and no others, and goes by each traveler's newest (game.stet, season.stet). The clerk's advice depends only on
   those plans, the calendar, the card's journey and, in a rush, which bags are full (clerk.stet).

### Cards, days and seasons

These are proved.

- A bag that fits the first rule can be booked exactly when it hasn't left, arrives within the season and has room
  (game.stet). The card can catch every bag that the office offers, and no line that has such a bag is left out.
  "Later" and "Earlier" find the nearest one on the line that it can catch, if there's any (office.stet).
- A card loses a booking only when it's delivered, held or taken out of a full bag, or its last bag is undone. An
  order changes only its own card. No move loses a card, undoes a delivery or changes where a card has been (game.stet).
- A night takes exactly one day, and books nothing. Each card comes in once, on the day that it's posted. The season
  ends on its last day, or when its last card is delivered (game.stet).
- A delivered card earns one star, another for being on time, and a third if the clerk wasn't asked (card.stet).
- A card's outlook gives its first meeting. It's "meets" only for a town and a day that the plans name, and "may
  meet" only for one that they hint at. It leaves out a stay that has already begun in the town where the card is
  today, since the card would have been delivered (plans.stet, office.stet).
- The clerk's route keeps the bags that have left, and adds only bags with room. It meets the traveler within the
  season, in a town that the plans name. He finds a route whenever there is one, and none meets sooner. He finds
  "no room" exactly when only full bags keep him from one (clerk.stet, search.stet).

These are only tested.

- The first season is written by hand, and coaches you. The rest are made up from their numbers, so they're the
  same for everyone. A card that's left when its season ends is a dead letter.
- Travelers keep to the timetable, what the office has been told about today is true, and each hint has one answer.
- In a made-up season, a card is due one day after it's delivered by someone who sees only the office and works out
  its hints, or on the last day if that's sooner. Every star of an ordinary game can be won, in the first season too.

### Putting a card off

These are proved.

- The card moves from the first of its bags that hasn't left to the next with room that goes the same way on that
  line. For a card at sea, that's its bag out of the next port. It keeps the bags that have left, and goes on by the
  same towns and lines, in the same order. No bag moves earlier, or later than it has to (putting_off.stet).
- An undelivered card can be put off exactly when it has a bag that's yet to leave, and every bag of the new route
  would arrive within the season. No town is dropped to make the rest fit (putting_off.stet).
- Putting a card off books the whole of its new route, costs no star and changes no other card. So does following
  the clerk once he has been asked (following.stet). A card that then comes late still loses the star for being
  on time.

The rest is only tested. Each press puts the card off once more and leaves it in hand, and the button is disabled
when it can't be. In a rush one press may pass over several full bags, and asks no question. Like "Do that", it's
saved as a hold and the new bookings, so "Undo a bag" doesn't bring the earlier bag back.

### The rush

Every season has a second game, its rush, such as "Thaw 1903 rush". A bag is one line, in one direction, on one
evening, and in an ordinary game it has no limit. These are proved (game.stet, office.stet).

- **In a rush, no bag ever has more than two cards,** whatever has been pressed or saved, in any tab.
- A card takes its place when it's booked, however far ahead. It gives up its places in bags that haven't left when
  it's held or delivered. Its own places count as free to the clerk, and when it's put off.
- A card can take another's place exactly when it can catch the bag, and the bag is full and has that other card.
  The other loses that bag and all that it had booked after it. Both happen or neither does, and no star or third
  card changes. Only an answer to the question about a full bag takes a card out (app.stet).

These are only tested.

- A rush has its season's travelers, cards, telegrams, due dates and stars. It has no coach, and doesn't promise
  that every star can be won. The list of seasons offers both games, and from a rush "On to" opens the next rush.
- Each bag on the rack says how many places it has left, and whose cards are in it.
- Choosing a full bag asks which of its two cards to take out, or neither. Escape, a click outside, or another tab's
  move, fresh start or change of game means neither. "Undo a bag" doesn't put the other card back.
- The clerk names only the towns, so "Do that" may book a later bag than the rack shows.

### The morning's news

These are proved.

- A morning's news has each card delivered that day, each of that day's telegrams from someone who has a card still
  to get, the album if the season is over, and nothing else (morning.stet).
- Saved news stays until it's read, or until its game is started again, which forgets it. Only the news dialog marks
  a piece as read. That takes out just the one piece, only if the game hasn't been started again since, and changes
  no move or score (progress.stet, app.stet).

These are only tested.

- Deliveries come first, then telegrams, and then the album. Unread pieces come up in order whenever their game is
  opened, even after a reload. Like every dialog, each opens at its top, and scrolls if it's taller than the window.
- A piece is read once it's closed in any way, as by Enter or Escape. "Hold in" doesn't close it, but "Redirect
  from" holds the card and does.
- Tabs share what has been read, and a move in one closes nothing in another. A tab that has missed a save marks
  only the piece that it shows, in the game that it shows.
- A card or the album that's opened by hand isn't news, and closing it marks nothing as read. A reload closes it,
  and so does another tab's change of game or fresh start.

### The save

Each game is saved in the browser, with its own moves, unread news and best score, and is started again by
itself. These are proved (progress.stet).

- Nothing that's saved for one game changes another, and no best score is ever lowered.
- A move and its news are added to a game exactly when that game still has just the moves that the player saw.
- Nothing erases a game but a yes to a question that names it (app.stet, season_list.stet).

These are only tested.

- A saved game comes back as it was played, and all tabs share it. If a tab has missed another's save, its next move
  goes to the game that it shows, or is dropped if that game has changed.
- Older saves still open. A game from before there were rushes is an ordinary one, and a game from before news was
  kept has read all of its news so far.
- A saved move that can't be read is passed over, like one that breaks the rules. Every other move, game, best score
  and piece of unread news is kept.
- That has limits. Later moves that needed the lost one do nothing, so if it was a night, the game is back on that
  day. Its unread news still comes up, so an unread album can come up early, and a piece about a card or a telegram
  that now hasn't come is blank. If the damage is anywhere but in a move, as when the text is cut short, the page
  may start afresh, and the next move replaces the save.
- One notice says that some or all of a damaged save couldn't be read. It comes on opening, or when an open page
  finds the damage, and stays until it's dismissed. It doesn't come back once a move has been saved. A sound save,
  or none, gets no notice.

## Where the proofs stop short

- **No proof covers what the page shows, or that a button gives the move that it names.** That includes the total
  of stars, saving each night's news, and saving to the game that's on the desk. The claims about which code may
  take a card out, erase a game or mark news as read rest on Stet's experimental model of a page.
- **The browser has to keep the save.** If its storage is full, the page says so, and later moves aren't saved until
  there's room. Other code could also write over the save, as a build from before the rush would drop the rushes.
- **The proofs take the timetable and each season's script as given,** and don't rule out a panic or an endless loop.
- **Two rules are checked as the game runs.** No bag can be made or loaded unless it's in the timetable, and a
  made-up tour is only used if the clerk can deliver its cards.

## How far the tests go

- Seasons 1, 2 and 4 and the rush of 5 are played through the page at random, and compared with a plain model after
  each step. So is the news of seasons 1 and 2, through reloads and other tabs' changes. Putting off is compared
  with a model through both games of season 6. Dragging, the night, the coach and the other screens have examples.
- The first 12 seasons are tested for their travelers' rides and the clerk's deliveries, and the first 40 for their
  plans, hints and due dates. Tests also check the timetable, the weekdays, and that no two games share a title.
- Each kind of saved move is damaged in eight ways at each of its characters.
- The layout is tried at the sizes of phones and laptops. No postmark runs over its card's edge, even with eighteen.
  The zoom buttons cover no part of the whole map, in 33 sizes of window. At 1366 by 768 the diary shows all 18 days
  of Gale with "Put it off" in view, and in a shorter window it scrolls.
- No test sees whether the bags nudge the orders as they slide in on a phone. That was only tried by hand, in
  Chromium's emulation.

## The code

| In site/src | What it has |
|-|-|
| app.stet | It lays out the page, and has the claims about which code may do what. |
| rules/ | It has the timetable, journeys, cards, the office, the clerk and the game, with no vars or views. |
| seasons/ | It has the first season, the maker of the others, and what everyone writes. |
| progress.stet, salvage.stet | The first says what's saved, and the second reads a save that may be damaged. |
| session/ | It has the page's state, in a file for each job. session.stet replays the game on the desk from its moves, and switching.stet says what's forgotten when the game changes. |
| desk/, map/, news/, screens/, masthead.stet | These are the views, with their style sheets. They share phrases from wording.stet. |
| browser_fixes.stet | It deals with double clicks, scrolling and lost focus for the views. |
| art/ | It has the portraits, stamps, sights and postmarks, in SVG. |
| helpers.tests, saves.tests | These have the steps and the saves that the page tests share. |
| model/ | It has only tests: what the page should show in any game, and a player who clicks at random. |

The spec functions and the tests' models look like the code that they check. Keep them apart from it, or one slip
will change both.

A saved game depends on its season coming out the same. So a change to seasons/, the timetable, the clerk or Stet's
`random` can change the games that people have saved. To notice that, seasons/pinned.tests pins seasons 1 to 100 and
three later ones, the timetable, and a save from the first release.

The page uses Stet's look, icons and dialogs, a toast for a damaged save, `data_table` for the timetable, `zoomable`
for the map, and `sortable/dragging` for the cards. It leaves out these parts.

- It has no `sortable` board, since a card isn't moved between lists. It stays in the pile, and can be dropped
  on a town.
- The diary isn't a `data_table`, since it's a calendar whose bars span several days.
- The news doesn't use toasts, since a telegram needs an answer and a delivery deserves a look.
- It has no `shortcuts` or tooltips, since every control is a labeled button that Tab reaches.
- It doesn't use `undo`, since undoing a bag is one of the game's own orders, and a night can't be undone.
