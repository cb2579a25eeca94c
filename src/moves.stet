// Decides which questions a change of order is put down to, so that each move is reported once.
//
// A diff of the two orders finds few questions that account for all of it. But it also counts pairs
// that nobody is asked both of, and so can pick a whole section that one question has passed.
import ./examiners { Budget, Examiner, Likeness }
import ./examples { Difference }
import ./forms { Topic }
import ./pairing { Questionnaire }
import ./search { Outcome }

// Returns a few questions without copies, in the paper form's order, of which one is in each change
// of order that somebody was found to meet. `displaced` has those that the diff picked.
pub fn to_blame(edit examiner: Examiner, paired: [Topic], displaced: Set<Topic>) -> List<Topic> {
  claim identical(examiner.versions, old examiner.versions)

  versions = examiner.versions
  topics = paired.filter(topic => not versions.has_copies(topic))
  places = topics.map(topic => versions.position(:online, topic))
  sorted = places.sorted()

  // Each shortest stretch that has the same questions in both versions is settled by itself.
  var blamed = List<Topic>(), start: Size = 0, latest: Size = 0
  for last, place in places {
    latest = max(latest, place)
    if latest != sorted[last] { continue }
    if start < last {
      stretch = topics[start..=last]
      picked = stretch.map(topic => displaced.has(topic))
      clashes = clashes_in(edit examiner, stretch, places[start..=last], picked)
      blamed.extend(clashes.fewest(picked).map(at => stretch[at]))
    }

    start = last + 1
  }

  blamed
}

// Which pairs of a stretch's questions somebody is asked in both orders. Each has a question that
// the diff picked, so only those have a row.
type Clashes { rows: List<List<Bool>> }

fn Clashes.has(self, a: Size, b: Size) -> Bool {
  (@rows[a].get(b) else false) or (@rows[b].get(a) else false)
}

fn clashes_in(edit examiner: Examiner, topics: [Topic], places: [Size], picked: [Bool]) -> Clashes {
  claim identical(examiner.versions, old examiner.versions)

  var kinds = Map<Likeness, Size>(), kind_of = List<Size>()
  for topic in topics {
    kind_of.push(kinds.get_or_insert(examiner.likeness(topic), kinds.size))
  }

  // Looking for an example is slow, so one stands for all the pairs that are asked of the same
  // people. After one for each question, it's enough that the rules bring somebody to both.
  var examined = Map<(Size, Size), Bool>(), rows = List.filled(topics.size, List<Bool>())
  var budget = Budget.shared_by(topics.size, examiner.limit)
  for own in 0..topics.size {
    if not picked[own] { continue }
    rows[own] = List.filled(topics.size, false)
    for other in 0..topics.size {
      (first, second) = (min(own, other), max(own, other))
      if places[first] <= places[second] or other < own and picked[other] { continue }

      pair = (kind_of[first], kind_of[second])
      if examined.get(pair) is some(is_met) {
        rows[own][other] = is_met
        continue
      }

      difference: Difference = :reordered(topics[first], topics[second])
      if not examiner.is_known_to_affect(difference, edit budget) { continue }
      if examined.size < topics.size {
        examined[pair] = examiner.examine(difference, edit budget) is :shown(_)
      }

      rows[own][other] = examined.get(pair) else true
    }
  }

  Clashes { rows }
}

// Returns the positions of a few questions that leave no clash. They're those that the diff picked,
// unless fewer are found.
fn Clashes.fewest(self, picked: [Bool]) -> List<Size> {
  all = List.filled_by(picked.size, at => Size(at))
  var counts = all.map(at => all.count(other => @has(at, other)))
  by_diff = all.filter(at => picked[at] and counts[at] > 0)

  var chosen = List<Size>()
  while counts.find_max_by(count => count) is some(busiest) and counts[busiest] > 0 {
    // A question with one clash can always leave it to the other.
    next = if counts.find(1) is some(lone) {
      all.first_where(at => counts[at] > 0 and @has(lone, at)) else panic("it has a clash left")
    } else {
      busiest
    }

    chosen.push(next)
    counts[next] = 0
    for at, edit count in counts {
      if count > 0 and @has(next, at) { count -= 1 }
    }
  }

  if chosen.size < by_diff.size { chosen.sorted() } else { by_diff }
}

// How much a finding says about a change of order, from the least to the most.
pub type Weight = hidden | undecided | shown

pub fn Weight.of(outcome: Outcome) -> Weight {
  match outcome {
    :shown(_) => :shown
    :undecided => :undecided
    :hidden => :hidden
    :affects_nobody | :allowed(_) => panic("such a change of order isn't reported")
  }
}

// The changes of order that have a finding, and the most that's said of each question as the first
// of a pair on paper, or as the second.
pub type Reported {
  pairs: Set<Difference> = Set(),
  firsts: Map<Topic, Int> = Map(),
  seconds: Map<Topic, Int> = Map(),
}

pub fn Reported.new() -> Reported { Reported {} }

pub fn Reported.is_empty(self) -> Bool { @pairs.is_empty() }

pub fn Reported.add(edit self, difference: Difference, weight: Weight) {
  :reordered(first, second) = difference else panic("it's a change of order")
  _ = @pairs.add(difference)
  @firsts[first] = max(@firsts.get(first) else 0, Int(weight))
  @seconds[second] = max(@seconds.get(second) else 0, Int(weight))
}

// Returns whether a finding of this weight would only say again what has been said. `own` is the
// question that it would be for.
pub fn Reported.repeats(
  self,
  versions: Questionnaire,
  difference: Difference,
  weight: Weight,
  own: Topic,
  is_to_blame: Bool,
) -> Bool {
  claim if result { not @is_empty() }

  if @is_empty() { return false }
  if @pairs.has(difference) { return true }
  :reordered(first, second) = difference else panic("it's a change of order")

  // A question with copies counts as moved even if it's the other one that did, and so does one
  // that isn't to blame. So it's left out if one of the two has been reported going the same way.
  is_same_way = says(@firsts, first, weight) or says(@seconds, second, weight)
  if versions.has_copies(first) or versions.has_copies(second) { return is_same_way }
  if is_to_blame { return false }

  // The one to blame can have gone both ways, for different people.
  is_same_way
    or if own == first { says(@firsts, second, weight) } else { says(@seconds, first, weight) }
}

fn says(weights: Map<Topic, Int>, topic: Topic, weight: Weight) -> Bool {
  weights.get(topic) is some(most) and most >= Int(weight)
}
