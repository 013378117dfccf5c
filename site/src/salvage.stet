// Reading a save that may be damaged. A move that can't be read is passed over, and the rest is
// kept.
import json { Tree }
import ./progress { Progress }
import ./rules/game { Move }

// This is strict, since a misspelled name would otherwise be skipped, along with all that it holds.
pub fn is_sound(text: Str) -> Bool {
  _ = json.decode_saved<Progress>(text) catch _ { return false }
  true
}

// This is none if the damage isn't all in the moves.
pub fn read_save(text: Str) -> Progress? {
  if json.try_decode<Progress>(text) is some(progress) { return progress }

  var save = Tree.read_json(text) else try Tree.read_json(mend_syntax(text))
  for games in ["sittings", "rushes"] {
    for i in 0..(save.list_at(games) else []).size {
      _ = save.edit_at([games, "{i}", "1", "moves"], moves => {
        if edit moves is :list(items) { items.retain(item => is_move(item.json())) }
      })
    }
  }

  json.try_decode<Progress>(save.json())
}

fn is_move(text: Str) -> Bool { json.try_decode<Move>(text) is not none }

// If a move has lost a quote or a bracket, the whole text is no longer JSON. So this finds each
// list of moves by what the page writes on either side of it, and leaves only whole moves there.
fn mend_syntax(text: Str) -> Text {
  opening = `"moves":[`
  parts = text.split_text(opening)
  var mended: Text = parts[0]
  for part in parts[1..] {
    end = part.bytes.find_bytes(`],"best":`)
      else part.bytes.find_bytes(`],"unread":`)
      else part.bytes.find_last_bytes("]}]")
      else return text
    mended.add(opening + whole_moves(part[..end]).join(",") + part[end..])
  }

  mended
}

// A whole move's braces match each other, whatever has become of its neighbors'.
fn whole_moves(list: Str) -> List<Text> {
  var moves = List<Text>(), opened = List<Int>()
  for i, byte in list.bytes {
    if byte == '{' { opened.push(i) }
    if byte == '}' and opened.pop() is some(start) and is_move(list[start..=i]) {
      moves.push(list[start..=i])
    }
  }

  moves
}
