// Generated lists that are followed up item by item, and then by a question for those who said yes
// to any follow-up. They're too long to try every respondent on.

// How skips would take people to the follow-ups for the items that they have, and past the rest.
pub type Skipping =
  | over   // From a note before each follow-up.
  | ahead  // To the next item that they have.

pub type Length = Int where 17 <= it <= 40

// What both versions have in common.
pub data Listing {
  length: Length,
  skipping: Skipping,
  is_marked: Bool,    // Otherwise each item is a question of its own.
  is_shuffled: Bool,  // The follow-ups aren't in the order of the items.
  is_for_adults: Bool,
  has_none_of_these: Bool,
  has_second_round: Bool,  // Another follow-up for each yes, and those are what count.
  has_branches: Bool,      // A question is printed for those who said yes, and again for the rest.
}

// Where one version has skips, and not conditions.
pub data Style { skips_follow_ups: Bool, skips_last: Bool }

const yes_or_no = "( ) Yes\n( ) No\n"

// The rule for the question `last` leaves out the item that's given.
pub fn Listing.written(self, style: Style, left_out: Int? = none) -> Text {
  items = List.filled_by(@length, item => item)
  var text = "question age: Age\nnumber 0 to 120\n"
  if @is_for_adults { text.add("skip to end if age < 15\n") }
  if @is_marked {
    text.add("question had: Had\n{items.map(item => "[ ] {item}\n").join("")}")
    if @has_none_of_these { text.add("[ ] None\nskip to end if had has \"None\"\n") }
  } else {
    for item in items { text.add("question h{item}: Had {item}\n{yes_or_no}") }
  }

  order = items.sorted_by(item => if @is_shuffled { item * 17 % 41 } else { item })
  text.add(@follow_ups(order, style))
  if @has_second_round {
    for item in order {
      text.add("question t{item}: Treated {item}\n{yes_or_no}show if s{item} is \"Yes\"\n")
    }
  }

  round = if @has_second_round { "t" } else { "s" }
  tests = items.filter(item => item != left_out).map(item => "{round}{item} is \"Yes\"")
  any_yes = tests.join(" or ")
  text.add("question health: Health\n{yes_or_no}")
  if style.skips_last { text.add("skip to after if not ({any_yes})\n") }
  text.add("question last: Last\ntext\n")
  if not style.skips_last { text.add("show if {any_yes}\n") }
  text.add("question after: After\ntext\n")
  if @has_branches {
    text.add("question ill: Help\ntext\nshow if last was asked\n")
    text.add("question well: Help\ntext\nshow if not last was asked\n")
  }

  text
}

fn Listing.follow_ups(self, order: [Int], style: Style) -> Text {
  var text = ""
  for at, item in order {
    next = if order.get(at + 1) is some(after) { "note{after}" } else { "done" }
    note = if @skipping == :over { "question note{item}: Note {item}\ntext\n" } else { "" }
    follow_up = "question s{item}: Still {item}\n{yes_or_no}"
    text.add(match @skipping {
      _ if not style.skips_follow_ups => "{note}{follow_up}show if {@has(item)}\n"
      :over => "{note}skip to {next} if not {@has(item)}\n{follow_up}"
      :ahead => {
        skips = order[at..].map(later => "skip to s{later} if {@has(later)}\n").join("")
        "{skips}skip to done\n{follow_up}"
      }
    })
  }

  text + "question done: Done\ntext\n"
}

fn Listing.has(self, item: Int) -> Text {
  if @is_marked { "had has \"{item}\"" } else { "h{item} is \"Yes\"" }
}
