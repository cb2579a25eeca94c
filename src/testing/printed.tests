// Reads a printed report back, as a person would.
import ../report { Report }

// One numbered difference. An answer is what's named, and what's said.
pub data Printed {
  heading: Text,
  body: List<Text> = [],  // All the lines below the heading.
  answers: List<(Text, Text)> = [],
  paths: List<Text> = [],
}

pub fn read_back(text: Str) -> List<Printed> {
  var entries = List<Printed>()
  for paragraph in text.split_text("\n\n") {
    if not paragraph[0].is_digit() { continue }

    lines = paragraph.lines()
    heading = lines[0].strip_prefix("{entries.size + 1}. ") else panic("they're numbered in order")
    var entry = Printed { heading }
    for line in lines[1..] { entry.add(line) }
    entries.push(entry)
  }

  entries
}

fn Printed.add(edit self, line: Str) {
  expect line.starts_with("   ")
  @body.push(line)
  if line.starts_with("     \"") and line.cut_text(": ") is (named, some(said)) {
    @answers.push((named.trim(), said))
  }

  for lead in ["   Paper path:  ", "   Online path: "] {
    if line.strip_prefix(lead) is some(path) { @paths.push(path) }
  }
}

pub fn headings(report: Report) -> List<Text> { read_back(report.text).map(entry => entry.heading) }
