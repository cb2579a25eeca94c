// Decides which questions a change of order is put down to, so that each move is reported once.
//
// A diff of the two orders finds few questions that account for all of it. But it also counts pairs
// that nobody is asked both of, and so can pick a whole section that one question has passed.
import diff
import ./examiners { Budget, Examiner, Likeness }
import ./examples { Difference }
import ./forms { Topic }
import ./outcomes { Finding, Outcome, affects_nobody, are_harmless, are_true_of }
import ./pairing { Questionnaire, Version }

// Returns a finding for each question that has moved.
pub fn examine(edit examiner: Examiner) -> List<Finding> {
  claim identical(examiner.versions, old examiner.versions), are_true_of(result, examiner.versions)
  claim every finding in result { finding.difference is :reordered(..) }
  claim if are_harmless(result) {
    every first: Topic, second: Topic {
      affects_nobody(examiner.versions, :reordered(first, second))
    }
  }

  versions = examiner.versions
  paired = paired_topics(versions, :paper)
  suspects = moved_topics(versions)
  blamed = Set.of(to_blame(edit examiner, paired, Set.of(suspects)))
  moved = in_turn(versions, blamed, suspects)
  var reported = Reported(), findings = List<Finding>()
  for index, topic in moved {
    invariant reported.is_empty() or not are_harmless(findings)
    invariant identical(examiner.versions, versions)
    invariant if are_harmless(findings) {
      every i in 0..index {
        every other: Topic { is_in_place(versions, moved[i], other) }
      }
    }

    if find_reordering(edit examiner, topic, blamed.has(topic), paired, reported) is some(finding) {
      reported.add(finding.difference, Weight.of(finding.outcome))
      findings.push(finding)
    }
  }

  // If two questions are out of order, one of them is among those that have moved.
  prove every first: Topic, second: Topic {
    if versions.is_reordered(first, second) { moved.has(first) or moved.has(second) }
  }

  prove if are_harmless(findings) {
    every first: Topic, second: Topic { affects_nobody(versions, :reordered(first, second)) }
  }

  findings
}

fn paired_topics(versions: Questionnaire, version: Version) -> List<Topic> {
  claim every topic: Topic {
    if versions.has(:paper, topic) and versions.has(:online, topic) { result.has(topic) }
  }

  var topics = Set<Topic>()
  questions = versions.questions(version)
  for position, question in questions {
    invariant every done in questions[..position] {
      topics.has(done.topic) or not versions.has(version.other(), done.topic)
    }

    if versions.has(version.other(), question.topic) { _ = topics.add(question.topic) }
  }

  topics.keys()
}

// Returns a few topics without which the rest are in the same order in both versions. Those with
// copies have no one place, so they're all included, at the end.
fn moved_topics(versions: Questionnaire) -> List<Topic> {
  claim every first: Topic, second: Topic {
    if versions.is_reordered(first, second) { result.has(first) or result.has(second) }
  }

  paired = paired_topics(versions, :paper)
  on_paper = paired.filter(topic => not versions.has_copies(topic))
  online = paired_topics(versions, :online).filter(topic => not versions.has_copies(topic))
  displaced = diff.items(on_paper, online).filter_map(change => {
    if change is :removed(index) { on_paper[index] } else { none }
  })

  moved = displaced + paired.filter(topic => versions.has_copies(topic))

  // Nothing is proved about the library's diff, and "Same" depends on it.
  if not versions.is_in_order_without(Set.of(moved)) { panic("a diff keeps the rest in order") }
  moved
}

// Those to blame go first, and the others only get a finding for what's left.
fn in_turn(versions: Questionnaire, blamed: Set<Topic>, moved: [Topic]) -> List<Topic> {
  claim every topic in moved { result.has(topic) }

  var topics = copy blamed
  topics.extend(moved.filter(topic => versions.has_copies(topic)))
  topics.extend(moved)
  topics.keys()
}

// A question that has moved past fifty others is one mistake, so this returns just one finding for
// it: the first that has an example, or else one that's too large, or else one that's hidden.
fn find_reordering(
  edit examiner: Examiner,
  moved: Topic,
  is_to_blame: Bool,
  paired: [Topic],
  reported: Reported,
) -> Finding? {
  proved require every topic: Topic {
    if examiner.versions.has(:paper, topic) and examiner.versions.has(:online, topic) {
      paired.has(topic)
    }
  }

  claim identical(examiner.versions, old examiner.versions)
  claim if result is some(finding) {
    finding.outcome.is_true_of(examiner.versions, finding.difference)
  }

  claim if result is some(finding) { finding.outcome is :shown(_) | :hidden | :undecided }
  claim if result is some(finding) { finding.difference is :reordered(..) }
  claim if result is none and reported.is_empty() {
    every other: Topic { is_in_place(examiner.versions, moved, other) }
  }

  versions = examiner.versions
  var unsettled: Finding? = none
  place = max(last_position(versions, :paper, moved), last_position(versions, :online, moved))
  var budget = Budget.shared_by(place + 1, examiner.limit)
  for index, other in paired {
    invariant identical(examiner.versions, versions)
    invariant if unsettled is some(finding) {
      finding.outcome is not :affects_nobody
        and finding.difference is :reordered(..)
        and finding.outcome.is_true_of(versions, finding.difference)
    }

    invariant if unsettled is none and reported.is_empty() {
      every i in 0..index { is_in_place(versions, moved, paired[i]) }
    }

    possible = reorderings(versions, moved, other)
    for count, difference in possible {
      invariant identical(examiner.versions, versions)
      invariant if unsettled is some(finding) {
        finding.outcome is not :affects_nobody
          and finding.difference is :reordered(..)
          and finding.outcome.is_true_of(versions, finding.difference)
      }

      invariant if unsettled is none and reported.is_empty() {
        (every i in 0..index { is_in_place(versions, moved, paired[i]) })
          and every i in 0..count { affects_nobody(versions, possible[i]) }
      }

      if reported.repeats(versions, difference, :shown, moved, is_to_blame) { continue }
      outcome = examiner.examine(difference, edit budget)
      if outcome is :affects_nobody
          or reported.repeats(versions, difference, Weight.of(outcome), moved, is_to_blame) {
        continue
      }

      if outcome is :shown(_) { return Finding { difference, outcome } }
      if unsettled is none or unsettled?.outcome is some(:hidden) and outcome is :undecided {
        unsettled = Finding { difference, outcome }
      }
    }
  }

  unsettled
}

fn last_position(versions: Questionnaire, version: Version, topic: Topic) -> Size {
  versions.copies(version, topic).last() else panic("what has moved is in both versions")
}

// With copies, a question can be on both sides of the other in each version.
fn reorderings(versions: Questionnaire, moved: Topic, other: Topic) -> List<Difference> {
  claim if every difference in result { affects_nobody(versions, difference) } {
    is_in_place(versions, moved, other)
  }

  claim every difference in result { difference is :reordered(..) }

  var possible = List<Difference>()
  if versions.is_reordered(moved, other) { possible.push(:reordered(moved, other)) }
  if versions.is_reordered(other, moved) { possible.push(:reordered(other, moved)) }
  possible
}

// Nobody is asked the topic on the other side of another one.
spec fn is_in_place(versions: Questionnaire, topic: Topic, other: Topic) -> Bool {
  affects_nobody(versions, :reordered(topic, other))
    and affects_nobody(versions, :reordered(other, topic))
}

// Returns a few questions without copies, in the paper form's order, of which one is in each change
// of order that somebody was found to meet. `displaced` has those that the diff picked.
fn to_blame(edit examiner: Examiner, paired: [Topic], displaced: Set<Topic>) -> List<Topic> {
  claim identical(examiner.versions, old examiner.versions)

  versions = examiner.versions
  topics = paired.filter(topic => not versions.has_copies(topic))
  places = topics.map(topic => versions.position(:online, topic))
  sorted = places.sorted()

  // Each shortest stretch that has the same questions in both versions is settled by itself.
  var blamed = List<Topic>(), start: Size = 0, latest: Size = 0
  for last, place in places {
    latest = max(latest, place)
    if latest != sorted[last] { continue }
    if start < last {
      stretch = topics[start..=last]
      picked = stretch.map(topic => displaced.has(topic))
      clashes = clashes_in(edit examiner, stretch, places[start..=last], picked)
      blamed.extend(clashes.fewest(picked).map(at => stretch[at]))
    }

    start = last + 1
  }

  blamed
}

// Which pairs of a stretch's questions somebody is asked in both orders. Each has a question that
// the diff picked, so only those have a row.
type Clashes { rows: List<List<Bool>> }

fn Clashes.has(self, a: Size, b: Size) -> Bool {
  (@rows[a].get(b) else false) or (@rows[b].get(a) else false)
}

fn clashes_in(edit examiner: Examiner, topics: [Topic], places: [Size], picked: [Bool]) -> Clashes {
  claim identical(examiner.versions, old examiner.versions)

  var kinds = Map<Likeness, Size>(), kind_of = List<Size>()
  for topic in topics {
    kind_of.push(kinds.get_or_insert(examiner.likeness(topic), kinds.size))
  }

  // Looking for an example is slow, so one stands for all the pairs that are asked of the same
  // people. After one for each question, it's enough that the rules bring somebody to both.
  var examined = Map<(Size, Size), Bool>(), rows = List.filled(topics.size, List<Bool>())
  var budget = Budget.shared_by(topics.size, examiner.limit)
  for own in 0..topics.size {
    if not picked[own] { continue }
    rows[own] = List.filled(topics.size, false)
    for other in 0..topics.size {
      (first, second) = (min(own, other), max(own, other))
      if places[first] <= places[second] or other < own and picked[other] { continue }

      pair = (kind_of[first], kind_of[second])
      if examined.get(pair) is some(is_met) {
        rows[own][other] = is_met
        continue
      }

      difference: Difference = :reordered(topics[first], topics[second])
      if not examiner.is_known_to_affect(difference, edit budget) { continue }
      if examined.size < topics.size {
        examined[pair] = examiner.examine(difference, edit budget) is :shown(_)
      }

      rows[own][other] = examined.get(pair) else true
    }
  }

  Clashes { rows }
}

// Returns the positions of a few questions that leave no clash. They're those that the diff picked,
// unless fewer are found.
fn Clashes.fewest(self, picked: [Bool]) -> List<Size> {
  all = List.filled_by(picked.size, at => Size(at))
  var counts = all.map(at => all.count(other => @has(at, other)))
  by_diff = all.filter(at => picked[at] and counts[at] > 0)

  var chosen = List<Size>()
  while counts.find_max_by(count => count) is some(busiest) and counts[busiest] > 0 {
    // A question with one clash can always leave it to the other.
    next = if counts.find(1) is some(lone) {
      all.first_where(at => counts[at] > 0 and @has(lone, at)) else panic("it has a clash left")
    } else {
      busiest
    }

    chosen.push(next)
    counts[next] = 0
    for at, edit count in counts {
      if count > 0 and @has(next, at) { count -= 1 }
    }
  }

  if chosen.size < by_diff.size { chosen.sorted() } else { by_diff }
}

// How much a finding says about a change of order, from the least to the most.
type Weight = hidden | undecided | shown

fn Weight.of(outcome: Outcome) -> Weight {
  match outcome {
    :shown(_) => :shown
    :undecided => :undecided
    :hidden => :hidden
    :affects_nobody | :allowed(_) => panic("such a change of order isn't reported")
  }
}

// The changes of order that have a finding, and the most that's said of each question as the first
// of a pair on paper, or as the second.
type Reported {
  pairs: Set<Difference> = Set(),
  firsts: Map<Topic, Int> = Map(),
  seconds: Map<Topic, Int> = Map(),
}

fn Reported.new() -> Reported { Reported {} }

fn Reported.is_empty(self) -> Bool { @pairs.is_empty() }

fn Reported.add(edit self, difference: Difference, weight: Weight) {
  :reordered(first, second) = difference else panic("it's a change of order")
  _ = @pairs.add(difference)
  @firsts[first] = max(@firsts.get(first) else 0, Int(weight))
  @seconds[second] = max(@seconds.get(second) else 0, Int(weight))
}

// Returns whether a finding of this weight would only say again what has been said. `own` is the
// question that it would be for.
fn Reported.repeats(
  self,
  versions: Questionnaire,
  difference: Difference,
  weight: Weight,
  own: Topic,
  is_to_blame: Bool,
) -> Bool {
  claim if result { not @is_empty() }

  if @is_empty() { return false }
  if @pairs.has(difference) { return true }
  :reordered(first, second) = difference else panic("it's a change of order")

  // A question with copies counts as moved even if it's the other one that did, and so does one
  // that isn't to blame. So it's left out if one of the two has been reported going the same way.
  is_same_way = says(@firsts, first, weight) or says(@seconds, second, weight)
  if versions.has_copies(first) or versions.has_copies(second) { return is_same_way }
  if is_to_blame { return false }

  // The one to blame can have gone both ways, for different people.
  is_same_way
    or if own == first { says(@firsts, second, weight) } else { says(@seconds, first, weight) }
}

fn says(weights: Map<Topic, Int>, topic: Topic, weight: Weight) -> Bool {
  weights.get(topic) is some(most) and most >= Int(weight)
}
