// Reading a save that may be damaged. A move that can't be read is passed over, and the rest is
// kept.
import json { Tree }
import ./progress { Progress }
import ./rules/game { Move }

// This is strict, since a misspelled name would otherwise be skipped, along with all that it holds.
pub fn is_sound(text: Str) -> Bool {
  _ = json.decode_saved<Progress>(text) catch _ { return false }
  true
}

// This is none if the damage isn't all in the moves.
pub fn read_save(text: Str) -> Progress? {
  if json.try_decode<Progress>(text) is some(progress) { return progress }

  var save = Tree.read_json(text) else try Tree.read_json(mend_syntax(text))
  if edit save is :object(fields) {
    fields.edit_each((_, field) => drop_unreadable_moves(edit field))
  }

  json.try_decode<Progress>(save.json())
}

// A Map of games is saved as a list of pairs, each [season, game], and a path counts from "0".
const game_in_pair = "1"

// This is tried on every field of the save, so it needn't know which of them hold games.
fn drop_unreadable_moves(edit field: Tree) {
  if edit field is :list(pairs) {
    for edit pair in pairs {
      _ = pair.edit_at([game_in_pair, "moves"], moves => {
        if edit moves is :list(items) { items.retain(item => is_move(item.json())) }
      })
    }
  }
}

fn is_move(text: Str) -> Bool { json.try_decode<Move>(text) is not none }

// If a move has lost a quote or a bracket, the whole text is no longer JSON. So this finds each
// list of moves by what the page writes on either side of it, and leaves only whole moves there.
fn mend_syntax(text: Str) -> Text {
  opening = `"moves":[`
  parts = text.split_text(opening)
  var mended: Text = parts[0]
  for part in parts[1..] {
    end = end_of_moves(part) else return text
    mended.add(opening + whole_moves(part[..end]).join(",") + part[end..])
  }

  mended
}

// `rest` runs from a game's first move to the next game's. A game that has been finished has its
// best score next. One that hasn't leaves that out, and goes on to its unread news. One that was
// saved before news was kept may have neither, so its moves close the game and its pair.
fn end_of_moves(rest: Str) -> Int? {
  rest.bytes.find_bytes(`],"best":`)
    else rest.bytes.find_bytes(`],"unread":`)
    else try rest.bytes.find_last_bytes("]}]")
}

// A whole move's braces match each other, whatever has become of its neighbors'.
fn whole_moves(list: Str) -> List<Text> {
  var moves = List<Text>(), opened = List<Int>()
  for i, byte in list.bytes {
    if byte == '{' { opened.push(i) }
    if byte == '}' and opened.pop() is some(start) and is_move(list[start..=i]) {
      moves.push(list[start..=i])
    }
  }

  moves
}
