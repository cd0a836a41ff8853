// The keys that both cores answer to.

pub table Keystroke | letter: Char | meaning: Str {
  open              | 'o'          | "open a window"
  split_row         | 's'          | "split side by side"
  split_column      | 'v'          | "split top to bottom"
  split_tabs        | 't'          | "start a tab group"
  focus_left        | 'h'          | "focus left"
  focus_down        | 'j'          | "focus down"
  focus_up          | 'k'          | "focus up"
  focus_right       | 'l'          | "focus right"
  move_left         | 'H'          | "move left"
  move_down         | 'J'          | "move down"
  move_up           | 'K'          | "move up"
  move_right        | 'L'          | "move right"
  close             | 'x'          | "close the window"
}

// For the messages that list every key.
pub const all_letters: Text = Keystroke.all.map(key => "{key.letter}").join("")

// How many windows these keys leave open, starting from an empty screen.
pub spec fn windows_after(keys: [Keystroke]) -> Int {
  claim result >= 0

  last = keys.last() else return 0
  last.leaves_open(windows_after(keys[..keys.size - 1]))
}

pub spec fn Keystroke.leaves_open(self, earlier: Int) -> Int {
  match self {
    :open => earlier + 1
    :close => max(earlier - 1, 0)
    else => earlier
  }
}

pub data UnknownKey { letter: Char }

// Reads one key for each letter. Spaces are only for the reader.
pub fn parse(letters: Str) -> List<Keystroke> {
  var keys = List<Keystroke>()
  for letter in letters.chars {
    if letter.is_space() { continue }
    keys.push(Keystroke.all.first_where(key => key.letter == letter)
      else fail UnknownKey { letter })
  }

  keys
}

pub fn spell(keys: [Keystroke]) -> Text { keys.map(key => "{key.letter}").join(" ") }

expect parse("ov o") == [:open, :split_column, :open]
expect parse("oé") fails UnknownKey { letter: 'é' }

test "keys read back as they're spelled" (keys: List<Keystroke>) {
  expect parse(spell(keys)) == keys
}
