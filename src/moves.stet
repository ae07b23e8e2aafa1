// The moves that a person says were made, and the names that they give to paths.
import error
import system
import ./paths { is_at_or_below }

// `given` is the move as it was typed, for messages.
pub data Move { from: Text, to: Text, given: Text }

// Takes each move as it was given, and what's wrong with it.
pub fn refusal(faults: [(Text, Text)]) -> error.Error {
  sentences = faults.map(((given, fault)) => "--moved \"{given}\" {fault}")
  error.other(system.unquoted_line(sentences.join("; ")))
}

fn parse_side(side: Str, given: Str) -> Text {
  if side.starts_with("/") {
    fail refusal([(given, "has a path that isn't relative to the live folder")])
  }

  path = side.trim_prefix("./").trim_suffix("/")
  if path.split('/').any(part => part is "" | "." | "..") {
    fail refusal([(given, "has a path with an empty, . or .. part")])
  }

  path
}

pub fn parse(given: Str) -> Move {
  [from, to] =
    given.split('=').list() else fail refusal([(given, "needs exactly one =, as in OLD=NEW")])

  Move { from: parse_side(from, given), to: parse_side(to, given), given }
}

// If a folder's contents went into a folder inside it, what was in that one already has stayed.
pub fn Move.renames(self, path: Str) -> Bool {
  is_at_or_below(path, @from) and not (is_at_or_below(@to, @from) and is_at_or_below(path, @to))
}

fn Move.takes_part_of(self, folder: Str) -> Bool {
  @from != folder and is_at_or_below(@from, folder)
}

fn Move.leaves_part_of(self, folder: Str) -> Bool {
  @renames(folder) and is_at_or_below(@to, folder)
}

fn Move.rename(self, path: Str) -> Text { @to + path[@from.size..] }

// Returns the name that the path has once each of the moves has been made in turn.
pub fn new_name(path: Str, moves: [Move]) -> Text {
  var name: Text = path
  for move in moves {
    if move.renames(name) { name = move.rename(name) }
  }

  name
}

// Returns the moves that, in their turn, rename none of the paths.
pub fn without_effect(moves: [Move], take paths: List<Text>) -> List<Move> {
  var idle = List<Move>()
  for move in moves {
    if not paths.any(path => move.renames(path)) { idle.push(move) }
    for edit path in paths {
      if move.renames(path) { path = move.rename(path) }
    }
  }

  idle
}

// Returns places such that whatever the moves rename, from at or below `folder`, ends up at or
// below one of them.
pub fn destinations(folder: Str, moves: [Move]) -> List<Text> {
  var places = List<Text>(), unmoved: Text? = folder
  for move in moves {
    var gains_new = places.any(place => move.takes_part_of(place) or move.leaves_part_of(place))
    for edit place in places {
      if move.renames(place) { place = move.rename(place) }
    }

    if unmoved is some(place) {
      if move.takes_part_of(place) { gains_new = true }
      if move.renames(place) {
        places.push(move.rename(place))
        unmoved = if move.leaves_part_of(place) { move.to } else { none }
      }
    }

    if gains_new { places.push(move.to) }
  }

  places
}
