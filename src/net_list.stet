// Reads a board's net list, which has one name on each line.

pub data BadLine { line: Int, problem: Problem }

pub table Problem | message: Str {
  bad_name        | "a net's name can't have a space or a control character"
  repeated        | "this net is already in the list"
}

// Most likely the export failed, so the user is told of this file, and not of the geometry or the
// clearance.
pub data NoNets {}

pub fn parse(text: Str) -> List<Text> {
  // Sheets and reports rely on a name being one word, which stands for one net.
  claim if succeeds {
    every at, name in result { is_word(name) and not result[..at].has(name) }
  }

  claim if succeeds { not result.is_empty() }

  var names = Set<Text>()
  for at, line in text.trim_prefix("\u{feff}").lines() {
    name = line.trim()
    if name.is_empty() { continue }
    if not is_word(name) { fail BadLine { line: at + 1, problem: :bad_name } }
    if names.has(name) { fail BadLine { line: at + 1, problem: :repeated } }
    names.add(name)
  }

  if names.is_empty() { fail NoNets {} }
  names.keys()
}

pub fn is_word(text: Str) -> Bool {
  // Spaces separate the names in a group, and a report has one line for each short.
  claim if result { text.size > 0 and not text.has(' ') and not text.has('\n') }

  not text.is_empty() and not text.chars.any(c => c.is_space() or c.is_unsafe_to_print())
}

expect parse("\u{feff}GND\r\n\r\n +5V \r\n#RESET\nΩ") == ["GND", "+5V", "#RESET", "Ω"]
expect parse("A\nB C\n") fails BadLine { line: 2, problem: :bad_name }
expect parse("A\0\n") fails BadLine { line: 1, problem: :bad_name }
expect parse("A\n\nA\n") fails BadLine { line: 3, problem: :repeated }
expect parse(" \n") fails NoNets {}
