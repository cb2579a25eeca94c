// Narrows down the questions that a diff has displaced, for moves.stet.
//
// The diff finds few questions that account for every change of order. But it also counts pairs
// that nobody is asked both of, and so can displace a whole section that one question has passed.
import ./examiners { Budget, Examiner, Likeness }
import ./examples { Difference }
import ./forms { Topic }

// Returns a few of the topics, of which one is in each change of order that somebody was found to
// meet. The topics are those that each version has once, in the paper form's order.
pub fn assign(edit examiner: Examiner, topics: [Topic], displaced: Set<Topic>) -> List<Topic> {
  claim identical(examiner.versions, old examiner.versions)

  versions = examiner.versions
  places = topics.map(topic => versions.position(:online, topic))
  sorted = places.sorted()

  // Each shortest stretch that has the same questions in both versions is settled by itself.
  var blamed = List<Topic>(), start: Size = 0, latest: Size = 0
  for last, place in places {
    latest = max(latest, place)
    if latest != sorted[last] { continue }
    if start < last {
      stretch = topics[start..=last]
      is_displaced = stretch.map(topic => displaced.has(topic))
      clashes = clashes_in(edit examiner, stretch, places[start..=last], is_displaced)
      blamed.extend(clashes.fewest(is_displaced).map(at => stretch[at]))
    }

    start = last + 1
  }

  blamed
}

// Which pairs of a stretch's questions somebody is asked in both orders. Each has a displaced
// question, so only those have a row.
type Clashes { rows: List<List<Bool>> }

fn Clashes.has(self, a: Size, b: Size) -> Bool {
  (@rows[a].get(b) else false) or (@rows[b].get(a) else false)
}

fn clashes_in(
  edit examiner: Examiner,
  topics: [Topic],
  places: [Size],
  is_displaced: [Bool],
) -> Clashes {
  claim identical(examiner.versions, old examiner.versions)

  var kinds = Map<Likeness, Size>(), kind_of = List<Size>()
  for topic in topics {
    kind_of.push(kinds.get_or_insert(examiner.likeness(topic), kinds.size))
  }

  // Looking for an example is slow, so one stands for all the pairs that are asked of the same
  // people. After one for each question, it's enough that the rules bring somebody to both.
  var examined = Map<(Size, Size), Bool>(), rows = List.filled(topics.size, List<Bool>())
  var budget = Budget.shared_by(topics.size, examiner.limit)
  for own in 0..topics.size {
    if not is_displaced[own] { continue }
    rows[own] = List.filled(topics.size, false)
    for other in 0..topics.size {
      (first, second) = (min(own, other), max(own, other))
      if places[first] <= places[second] or other < own and is_displaced[other] { continue }

      pair = (kind_of[first], kind_of[second])
      if examined.get(pair) is some(is_met) {
        rows[own][other] = is_met
        continue
      }

      difference: Difference = :reordered(topics[first], topics[second])
      if not examiner.is_known_to_affect(difference, edit budget) { continue }
      if examined.size < topics.size {
        examined[pair] = examiner.examine(difference, edit budget) is :shown(_)
      }

      rows[own][other] = examined.get(pair) else true
    }
  }

  Clashes { rows }
}

// Returns the positions of a few questions that leave no clash. They're the displaced ones,
// unless fewer are found.
fn Clashes.fewest(self, is_displaced: [Bool]) -> List<Size> {
  all = List.filled_by(is_displaced.size, at => Size(at))
  var counts = all.map(at => all.count(other => @has(at, other)))
  by_diff = all.filter(at => is_displaced[at] and counts[at] > 0)

  var chosen = List<Size>()
  while counts.find_max_by(count => count) is some(busiest) and counts[busiest] > 0 {
    // A question with one clash can always leave it to the other.
    next = if counts.find(1) is some(lone) {
      all.first_where(at => counts[at] > 0 and @has(lone, at)) else panic("it has a clash left")
    } else {
      busiest
    }

    chosen.push(next)
    counts[next] = 0
    for at, edit count in counts {
      if count > 0 and @has(next, at) { count -= 1 }
    }
  }

  if chosen.size < by_diff.size { chosen.sorted() } else { by_diff }
}
