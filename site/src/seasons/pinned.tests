// A saved game is only a season's number and a list of moves, so it's replayed against whatever
// that season is today. If a test here fails, the change has altered games that people have saved.
// Undo it, or give the new seasons new numbers, and don't just paste in the new answers.
import codec
import json
import sha256 { sha256 }
import ../progress { Progress, ordinary }
import ../rules/game { replay }
import ../rules/journey { Stop }
import ../rules/plans { Stay }
import ../rules/season { Season }
import ../rules/timetable { Line }
import ./seasons { SeasonNumber, season_numbered }

// All that happens in a season. It leaves out what people write, which can be reworded safely.
fn script(season: Season) -> Text {
  var text = "ends {season.last_day}\n"
  for visit in season.visits {
    text.add("{visit.traveler.name} in {visit.town.name} {visit.from}-{visit.to}\n")
  }

  for telegram in season.telegrams {
    text.add("{telegram.sender.name} wires {telegram.day}: {telegram.stays.map(told).join(", ")}\n")
  }

  for postcard in season.postcards {
    text.add("card to {postcard.to.name} {postcard.posted}-{postcard.due}\n")
  }

  text
}

fn told(stay: Stay) -> Text {
  place = match stay.place {
    :named(town) => town.name
    :somewhere_with(sight) => sight.name
  }

  "{place} {stay.from}-{stay.to}"
}

fn fingerprint(text: Str) -> Text { codec.hex(sha256(text)[..6]) }

fn season_print(number: SeasonNumber) -> Text { fingerprint(script(season_numbered(number))) }

fn cards_of(number: SeasonNumber) -> Text {
  season_numbered(number).postcards.map(it => "{it.to.name} {it.posted}-{it.due}").join(", ")
}

test cards_of {
  1 => "odile 1-4, pim 1-6, bruno 3-6, wren 4-10, odile 7-9"
  2 => "odile 1-6, odile 6-13, zoltan 1-4, zoltan 7-14, bruno 2-7, bruno 5-10, agnes 3-8"
  3 => "zoltan 1-5, zoltan 5-8, odile 1-6, odile 7-13, bruno 1-11, bruno 8-11, pim 2-7, pim 6-13, wren 3-8"
  4 => "pim 1-4, pim 6-13, agnes 1-5, agnes 7-17, wren 1-6, wren 8-13, odile 2-9, odile 9-16, zoltan 3-10, zoltan 10-15, bruno 4-10, bruno 8-13"
}

test season_print {
  1    => "b6eb9a34b204"
  2    => "5fc6f8e1a50f"
  3    => "46667425c85b"
  4    => "fa5cca94d42c"
  1000 => "24c2c7d9c279"
  5000 => "30c9c8cb569c"
  9999 => "17766a03e71f"
}

// It takes many seasons to reach the maker's rarer turns, such as a change of mind that's too late.
test "the first hundred seasons come out as they always have" {
  set_time_limit(120s)
  var scripts = ""
  for number in 2..=100 { scripts.add(script(season_numbered(number))) }

  expect fingerprint(scripts) == "96691569d5b4"
}

test "the timetable is the one that saved bags were booked by" {
  rows = Line.all.map(it => "{it.name} {it.a.name} {it.b.name} {it.nights} {it.from_a} {it.from_b}")
  expect fingerprint(rows.join("\n")) == "f829c2ae9abc"
}

// This is what the first release wrote, with a move of each kind.
const saved_game = concat([
  `{"season":4,"sittings":[[1,{"moves":[],"best":9}],[4,{"moves":[`,
  `{"order":[0,{"book":{"line":"upland","from":"farthing","to":"marram","leaves":1,"arrives":2}}]},`,
  `{"order":[0,{"book":{"line":"dawdler","from":"marram","to":"amble","leaves":2,"arrives":3}}]},`,
  `{"order":[0,"ask_clerk"]},`,
  `{"order":[1,{"book":{"line":"penny","from":"farthing","to":"inkle","leaves":1,"arrives":2}}]},`,
  `{"order":[1,{"book":{"line":"tern","from":"inkle","to":"eider","leaves":2,"arrives":3}}]},`,
  `{"order":[1,"take_back"]},`,
  `{"order":[2,{"book":{"line":"penny","from":"farthing","to":"inkle","leaves":1,"arrives":2}}]},`,
  `{"order":[2,"hold"]},`,
  `{"end_day":1},{"end_day":2}]}]]}`,
])

test "a game that was saved by the first release comes back as it was left" {
  progress = json.decode<Progress>(saved_game)
  expect progress.game_name() == ordinary(4) and progress.sitting(ordinary(1)).best == 9
  office = replay(season_numbered(4), progress.sitting(ordinary(4)).moves).office
  expect office.today == 3 and office.stars() == 2
  expect office.cards[0].delivered == Stop { town: :amble, day: 3 }
  expect office.cards.map(card => card.journey.end().town.title)
    == ["Amble", "Inkle", "Farthing", "Farthing", "Farthing"]
}
