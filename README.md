# Please Forward

A game for the browser. You run the forwarding office at Farthing, in the islands of the Lesser
Perhaps, and everyone that you have a postcard for is on tour. Send each card by ship and train to
where its traveler will be when it gets there.

    stet run --watch    # serves it at http://127.0.0.1:8080
    stet release        # writes the site to site/dist

It's written in Stet, whose pages are experimental. It has only been tried in Chromium.

## How to play

- Drag a card into a bag, or click the bag or its town. The next town's bags then come out, so you
  can book the whole way. The map and the diary set the card's dates beside the traveler's.
- A drop counts only on the part of a bag or a town that's in view. A button or the coach's words can hide
  one, but what the map itself draws on a town doesn't.
- **Later** and **Earlier**, under each bag, step through its line's departures and book nothing. They
  stop at the first bag that the card can catch, and the last that arrives within the season. Choosing a
  town takes the bag that's shown for it. The rack goes back to its first bags when the card in hand,
  its booked bags or the day changes.
- **Put it off** moves the card in hand to the next bag on its line, and keeps the rest of its way.
- **Put it off**, **Undo a bag** and **Hold in** stay under the finger, so another tap on the same spot gives
  the same order, or none.
- **Send the night mail** ends the day. Bags leave at dusk, and arrive at dawn one or two days later. The
  orders are disabled until the morning, or until the night is interrupted. A night doesn't count if a reload
  or a choice of game interrupts it.
- When a telegram changes someone's plans, hold or redirect their card at its next port.
- Some plans only say "by a windmill". Two towns have one, and only one of them is a single ride
  from where the traveler was.
- A card earns a star for being delivered, one for being on time, and one if you didn't ask the
  clerk for a route. Any that's left when the season ends is a dead letter.
- It's free to learn that the clerk has no route.
- A due date, or an itinerary that stops short, may hint at a telegram to come. You're meant to notice
  such things, but the clerk never uses them.

The first season is written by hand, and coaches you. The rest are made up from their numbers, so
they're the same for everyone. Each game is saved in the browser.

## The rush

Every season has a second game, its rush, such as "Thaw 1903 rush". It has the same travelers, cards,
telegrams, due dates and stars, but **each bag holds only two cards**. It has no coaching, and doesn't
promise that every star can be won. In an ordinary game, bags have no limit.

- The list of seasons offers both games. Each has its own moves, unread news and best score, and is
  started again by itself. "On to" opens the next season's rush. Games that were saved before there were
  rushes are ordinary.
- **Room.** A bag is one line, in one direction, on one evening. A card takes its place when it's booked,
  however far ahead. It gives up its places in bags that haven't left when it's held or delivered, and
  its last place on "Undo a bag". Each bag on the rack says how many places it has left, and whose cards
  are in it.
- **Taking a place.** Choosing a full bag asks which of its two cards to take out, or neither. That card
  loses the bag and all that it had booked after it, and the card in hand gets the place. Both happen, or
  neither does. It costs no star, and "Undo a bag" doesn't put the other card back.
- Escape or a click outside the question means neither. So does another tab's move, fresh start or
  change of game.
- **The clerk** gives the soonest route among bags with room, counting the card's own places as free, and
  never takes another card out. He names only the towns, so his route may use a later bag than the rack
  shows, which "Do that" books. It's free to learn that only full bags keep him from a route.

These must always hold:

- In a rush, no bag has more than two cards, whatever is pressed, in any tab, and whatever has been saved.
- A card loses a place only by the player's order or by its delivery, and where it has been never changes.
- Every ordinary game comes out as it did before there were rushes, and nothing in a rush changes one.

## Putting a card off

"Put it off" moves the card in hand from the first of its bags that hasn't left to the next bag that goes
the same way on that line. For a card at sea, that's its bag out of the next port.

- The card goes by the same towns, in the same order. It keeps each onward bag that it can still catch,
  and otherwise takes the first on that line that it can.
- **In a rush it passes over full bags,** so one press may put the card off by more than one. It asks no
  question, and the card's own places count as free.
- It's disabled when the card has no bag that's yet to leave, or when **any** bag of the new route would
  arrive after the season. It never drops a town to make the rest fit.
- Each press puts the card off once more, and a double click is one press. The card stays in hand.
- Like any order it's saved, other tabs see it, and it's too late once the night mail has gone. "Undo a bag"
  still takes off the card's last bag, and doesn't bring back the earlier one.

These must always hold:

- Putting a card off costs no star, and changes no other card.
- Games that were saved before there was such an order open as they were. It's saved as a hold and the new
  bookings, as "Do that" is, so it adds nothing to the saved format.

## The morning's news

The news is the morning's deliveries, then its telegrams, and at the season's end the album.

- **Each piece opens at its top,** and scrolls if it's taller than the window. Enter and Escape close it.
- **Unread news outlasts a reload.** Whenever a season's game is opened, its unread pieces come up in
  order. A piece is read once it's closed, in any way, and "Hold in" doesn't close it.
- Tabs share what has been read, and a move in one closes nothing in another. A tab that has missed a
  save marks only the piece that it shows, in the game that it shows.
- A card or the album that's opened by hand isn't news. A reload closes it, and so does another tab's
  change of season or fresh start. Closing it marks nothing as read.
- Starting a season again forgets its news. A game that was saved before news was kept has read all of
  its news so far.

## A damaged save

- **A saved move that can't be read is passed over,** like one that breaks the rules. Every other move, game,
  best score and piece of unread news is kept. Later moves that needed it then do nothing, so if it was a night,
  that game is back on that day. Its unread news still comes up, and is blank if it tells of a card or a
  telegram that now hasn't come.
- **That's the limit.** If the damage is anywhere but in a move, as when the text is cut short, the page may
  start afresh, and the next move replaces the save.
- Either way, a notice says that some or all of the save couldn't be read. It comes on opening, or when an open
  page finds the damage, and stays until it's dismissed. It doesn't come back once a move has been saved. A
  sound save, or none, gets no notice.

## The rules that it keeps

These are **proved**, for any season and any moves, in site/src/rules:

- **A card travels only on a service that leaves after it has arrived.** Each of its bags leaves from
  the town that it last came to, at dusk on the day that it came or later. Such a bag can be booked exactly
  when it hasn't left yet, arrives within the season and, in a rush, has room (journey.stet, game.stet).
- The card can catch every bag that the office offers, and no line that has such a bag is left out.
  "Later" and "Earlier" find the nearest bag on the line that it can catch, if there's any (office.stet).
- **In a rush, no bag ever has more than two cards,** even in a game that's loaded from a save (game.stet).
- **A card loses a place only when it's delivered, held or taken out, or its last bag is undone** (game.stet).
  "Put it off", "Do that" and "Redirect from" each begin by holding it. Only the question about a full bag
  takes a card out (app.stet).
- A card can take another's place exactly when it can catch the bag, and the bag is full and has that other
  card. The other keeps just its earlier bags, and no star or third card changes. If the place can't be
  taken, nothing changes (game.stet).
- **A card's postmarks list its stops exactly.** There's one for each morning so far on which it came to a
  town, starting with the office, in order, and no others (journey.stet).
- **Delivery requires card and traveler to be in the same town.** A card is delivered on the first
  day when both are there, and never otherwise (game.stet).
- **Suggested routes use only the plans that the office has been told.** The office has the telegrams
  sent so far and no others, and goes by each traveler's newest (game.stet, season.stet). The clerk's
  advice depends only on those plans, the calendar, the card's journey and, in a rush, which bags are full
  (clerk.stet).
- The clerk's route keeps the bags that have left, and adds only bags with room for the card. It ends in a
  town that the plans name, in time to meet the traveler there within the season. He finds a route whenever
  there is one, and none meets sooner. He finds "no room" exactly when only full bags keep him from one
  (clerk.stet, search.stet).
- **A card that's put off goes by the same towns and lines, in the same order,** and keeps the bags that
  have left. Its next bag moves later, and no bag moves earlier, or later than it has to. Each has room and
  arrives within the season. An undelivered card can be put off exactly when it has a bag that's yet to
  leave, and there's such a route (putting_off.stet).
- **Putting a card off costs no star, and changes no other card.** The same goes for following the clerk's
  route once he has been asked, and both book the whole route (following.stet). A card that then comes late
  still loses the star for being on time.
- A night takes exactly one day, and changes a card's bookings only if it delivers the card. Each card comes
  in once, on the day that it's posted. The season ends on its last day, or when its last card is delivered
  (game.stet).
- An order changes only the card that it's given for. No move loses a card, undoes a delivery or changes
  where a card has been. Each card earns its stars as "How to play" says (game.stet, card.stet).
- A card's outlook is "meets" only for a town and a day that the plans name, and "may meet" only for one that
  they hint at. It gives the first such meeting. It leaves out a stay that has already begun in the town
  where the card is today, since the card would have been delivered (plans.stet, office.stet).
- A morning's news has each card delivered that day, each of that day's telegrams from someone who has a
  card still to get, the album if the season is over, and nothing else (morning.stet).

These are **proved** about what the page saves, in progress.stet and app.stet:

- **Nothing that's saved for one game changes another,** so a rush never changes an ordinary game. No best
  score is ever lowered.
- A move and its news are added to a saved game exactly when that game still has just the moves that the
  player saw.
- **Nothing erases a game but a yes to a question that names it** (season_list.stet).
- **Saved news stays until it's read,** or its game is started again. Only the news dialog marks a piece
  as read. That takes out just the one piece, and only if the game hasn't been started again since.
- **Marking news as read changes no move and no score,** and so no card, day or star.

The proofs stop short of these:

- **What the page shows, and what each button does, are only tested.** That includes the total of stars, the
  order of the news, saving each night's news, and that a move or a piece of news is saved for the game on
  the desk. The rules on which button may take a card out, erase a game or mark news as read rest on Stet's
  experimental model of a page.
- **The browser has to keep the save.** If its storage is full, the page says so, and later moves aren't saved
  until there's room. Reading a damaged save is only tested.
- **Other code could write over the whole save.** If the site goes back to a build from before the rush, that
  build drops the rushes the first time that it saves.
- The proofs take the timetable and each season's script as given, and don't rule out a panic or an
  endless loop.

These are **checked at run time**:

- A bag is in the timetable. That's a condition on its type, so no other can be made or loaded.
- A made-up tour is only used if the clerk can deliver its cards.

These are only **tested**:

- The timetable is read rightly, and each date has the right weekday. No two games have the same title.
- In the first 12 seasons, travelers keep to the timetable and the clerk can deliver every card. In
  the first 40, what the office has been told about today is true, and each hint has one answer.
- In seasons 2 to 40, a card is due one day after it's delivered by someone who sees only the office
  and works out its hints, or on the last day if that's sooner. So every star of an ordinary game can be
  won. The first season is played for every star too.
- Seasons 1 to 100 and three later ones, the timetable and a saved game are as they were at the first
  release (seasons/pinned.tests).
- A saved game is replayed as it was played, and two tabs share it. If a tab has missed another's save,
  its next move goes to the game that it shows, or is dropped if that game has changed.
- A damaged move costs only itself. That's tried with each kind of move, and eight slips at each of its
  characters. Damage gets one notice, whether it's found on opening, from another tab or by the next move.
- All through seasons 1 and 2, each piece of news comes up in its turn and none comes back, whether a
  reload, another tab's move or a visit to another season interrupts it. Each way of closing a piece,
  tabs that have missed a save, and games saved before news was kept have examples.
- On a phone that's on its side, each piece of Thaw's news opens at its top, as do the other screens and the
  question about a full bag.
- A drop books the card that was lifted or none. A double click makes the same moves as one click,
  except on "Undo a bag", where each press counts.
- A bag or a town that's partly behind a phone's buttons, the coach or the zoom buttons is a target just where
  it's in view.
- Putting off agrees with a plain model all through both games of season 6. The button's keys and size, the
  night, and a tab that has missed a save have examples.
- On a phone, each order stays where it is for as long as it's tapped, at the top or the foot of the window.
  No test sees whether the bags nudge it as they slide in. That was only tried in Chromium's phone emulation.
- No order is enabled during the night. They come back in the morning, and after a reload, a choice of game or
  another tab's move.
- Each way of choosing a full bag asks the question, and Escape or another tab's change means neither.
- No postmark runs over its card's edge, on a card with ten and on five with eighteen. At 1366 by 768, the
  diary shows all 18 days of Gale, with "Put it off" in view. In a window that's too short for that, it scrolls.
- With the whole map shown, the zoom buttons cover no part of it, in 33 sizes of window.
- All that the page does and shows. Seasons 1, 2 and 4 and the rush of 5 are played through it at random,
  and after each step the desk, the map, the news and the postmarks are compared with a plain model
  (model/). Dragging, the night, the coach, the other screens and the layout have only examples.

To check it, run `stet prove --thorough` and `stet test --thorough --scripts`.

## The code

| In site/src | |
|-|-|
| rules/ | The timetable, journeys, cards, the office, the clerk, putting off, the game and its news. It has no vars or views |
| seasons/ | The first season, the maker of the others, and what everyone writes |
| session.stet, progress.stet | The state of the page. A game is saved as its moves, which are replayed, and its unread news |
| salvage.stet | Reading a save that may be damaged |
| desk/, map/, news/, screens/ | The views, each with its style sheet |
| art/ | Portraits, stamps, sights and postmarks, in SVG |
| model/ | Only tests: what the page should show in any game, and a player who clicks at random |

A saved game depends on its season coming out the same, so a change to seasons/ or to the timetable
changes the games that people have saved. So can a change to the clerk or to Stet's `random`, since
both help to make the seasons. seasons/pinned.tests is there to notice.

It uses Stet's look, icons, dialogs, a toast for a damaged save, `data_table` for the timetable,
`zoomable` for the map, and `sortable/dragging` for the cards. It leaves out these parts:

- `sortable`'s board, since a card isn't moved between lists. It stays in the pile, and can be
  dropped on a town too.
- `data_table` for the diary, which is a calendar whose bars span several days.
- Toasts for the news, since a telegram needs an answer and a delivery deserves a look.
- `shortcuts` and tooltips, since every control is a labeled button that Tab reaches.
- `undo`, since undoing a bag is one of the game's own orders, and a night can't be undone.
