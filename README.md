# Please Forward

A game for the browser. You run the forwarding office at Farthing, in the islands of the Lesser
Perhaps, and everyone that you have a postcard for is on tour. Send each card by ship and train to
where its traveler will be when it gets there.

    stet run --watch    # serves it at http://127.0.0.1:8080
    stet release        # writes the site to site/dist

It's written in Stet, whose pages are experimental. It has only been tried in Chromium.

## How to play

- Drag a card into a bag, or click the bag or its town. The next town's bags then come out, so you
  can book the whole way. The map and the diary set the card's dates beside the traveler's.
- **Send the night mail** ends the day. Bags leave at dusk, and arrive at dawn one or two days later.
- When a telegram changes someone's plans, hold or redirect their card at its next port.
- Some plans only say "by a windmill". Two towns have one, and only one of them is a single ride
  from where the traveler was.
- A card earns a star for being delivered, one for being on time, and one if you didn't ask the
  clerk for a route. Any that's left when the season ends is a dead letter.

The first season is written by hand, and coaches you. The rest are made up from their numbers, so
they're the same for everyone. Each season's game is saved in the browser.

## The rules that it keeps

These are **proved**, in site/src/rules:

- **A card travels only on a service that leaves after it has arrived.** Each of its bags leaves from
  the town that it last came to, at dusk on the day that it came or later. A bag is accepted exactly
  when that holds and it hasn't left yet (journey.stet).
- **Its postmarks list its stops exactly.** There's one for each morning so far on which it came to a
  town, starting with the office, in order, and no others (journey.stet).
- **Delivery requires card and traveler to be in the same town.** A card is delivered only where and
  when both are there, and is never left undelivered while they are (game.stet).
- **Suggested routes use only the plans that the office has been told.** The office has the telegrams
  sent so far and no others (game.stet), and it's all that the clerk is given. His route ends in a
  town that the traveler's latest plans name, on one of its days (clerk.stet).
- No move loses a card, undoes a delivery or changes where a card has been (game.stet).

That a bag is in the timetable is a condition on its type, so no other bag can be made or loaded.

These are only **tested**:

- The clerk finds a route whenever the named towns allow one, none meets sooner, and the card can
  follow it. That's compared with a search of every service.
- In the first twelve seasons, travelers keep to the timetable, what the office has been told about
  today is true, and the clerk can deliver every card. A made-up tour is also checked for that last
  point as it's made.
- The forecasts, the stars, the saving, and everything that the page does and shows: dragging, the
  map, the diary, and the postmarks as they're drawn.

To check it, run `stet prove --thorough` and `stet test --thorough --scripts`.

## The code

| In site/src | |
|-|-|
| rules/ | The timetable, journeys, cards, the office, the clerk and the game. It has no vars or views |
| seasons/ | The first season, the maker of the others, and what everyone writes |
| session.stet, progress.stet | The state of the page. A game is saved as its moves, and replayed |
| desk/, map/, news/, screens/ | The views, each with its style sheet |
| art/ | Portraits, stamps, sights and postmarks, in SVG |

A saved game depends on its season coming out the same, so a change to seasons/ or to the timetable
changes the games that people have saved.

It uses Stet's look, icons, dialogs, `data_table` for the timetable, `zoomable` for the map, and
`sortable/dragging` for the cards. It leaves out these parts:

- `sortable`'s board, since a card isn't moved between lists. It stays in the pile, and can be
  dropped on a town too.
- `data_table` for the diary, which is a calendar whose bars span several days.
- Toasts, since a telegram needs an answer and a delivery deserves a look.
- `shortcuts` and tooltips, since every control is a labeled button that Tab reaches.
- `undo`, since undoing a bag is one of the game's own orders, and a night can't be undone.
