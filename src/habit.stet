// Reads a file of habits, which has a line such as "push down: J k" for each.
import unicode
import ./keyboard { Keystroke }

pub data Habit { name: Text, keys: List<Keystroke> } where not name.is_empty(), not keys.is_empty()

pub table Mistake | message: LogLine {
  no_colon        | "expected a name, a colon and some keys"
  no_name         | "there's no name before the colon"
  no_keys         | "there are no keys after the colon"
  unknown_key     | "keys must be letters from {keyboard.all_letters}"
  repeated_name   | "an earlier habit has the same name"
}

// Lines count from 1, and skipped ones count too.
pub data BadLine { number: Int, mistake: Mistake }
pub data NoHabits {}

// Some editors begin a file with this, so joining files or pasting can put one anywhere.
const byte_order_mark = "\u{feff}"

pub fn parse_file(text: Str) -> List<Habit> {
  unmarked = text.replace(byte_order_mark, "")
  var habits = List<Habit>(), names = Set<Text>()
  for at, line in unmarked.lines() {
    content = unicode.trim(line)
    if content.is_empty() or content.starts_with("#") { continue }

    habit = parse_line(content) catch mistake { fail BadLine { number: at + 1, mistake } }
    if not names.add(habit.name) { fail BadLine { number: at + 1, mistake: :repeated_name } }
    habits.push(habit)
  }

  if habits.is_empty() { fail NoHabits {} }
  habits
}

fn parse_line(line: Str) -> Habit {
  (label, some(letters)) = line.cut(':') else fail Mistake.no_colon
  name = unicode.trim(label)
  if name.is_empty() { fail Mistake.no_name }

  keys = keyboard.parse(letters) catch _ { fail Mistake.unknown_key }
  if keys.is_empty() { fail Mistake.no_keys }
  Habit { name, keys }
}
