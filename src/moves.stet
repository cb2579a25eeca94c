// Finds the changes of order, and puts each down to a question so that a move is reported once.
//
// A diff of the two orders gives the *displaced* questions, without which the rest are in the same
// order. From those come the *suspects*, which are examined in turn and get one finding at most.
import diff
import ./blame
import ./examiners { Budget, Examiner }
import ./examples { Difference }
import ./forms { Topic }
import ./outcomes { Finding, affects_nobody, are_harmless, are_true_of }
import ./questionnaires { Questionnaire }
import ./versions { Version }

// Why a question is a suspect. Suspects take their turns in this order.
type Grounds =
  | blamed     // It's one of the few that account for the changes which somebody was found to meet.
  | copied     // It has copies, and so no one place.
  | displaced  // It's displaced, but isn't blamed.

// Where a question is online, against its place on paper.
type Direction = later | earlier

fn Direction.opposite(self) -> Direction {
  if self == :later { :earlier } else { :later }
}

// A suspect has gone past another question, for anybody who is asked both.
type Crossing { suspect: read Topic, direction: Direction, passed: read Topic }

fn Crossing.difference(self) -> Difference {
  match @direction {
    :later => :reordered(@suspect, @passed)
    :earlier => :reordered(@passed, @suspect)
  }
}

// Returns a finding for each question that has moved.
pub fn examine(edit examiner: Examiner) -> List<Finding> {
  claim identical(examiner.versions, old examiner.versions), are_true_of(result, examiner.versions)
  claim every finding in result { finding.difference is :reordered(..) }
  claim if are_harmless(result) {
    every first: Topic, second: Topic {
      affects_nobody(examiner.versions, :reordered(first, second))
    }
  }

  versions = examiner.versions
  paired = paired_topics(versions, :paper)
  suspects = suspects_among(edit examiner, paired)
  var reported = Reported {}, findings = List<Finding>()
  for suspect, grounds in suspects {
    invariant identical(examiner.versions, versions)
    invariant if are_harmless(findings) {
      reported.is_empty() and every done, _ in suspects {
        _rest.has(done) or every other: Topic { is_in_place(versions, done, other) }
      }
    }

    finding = best_finding(edit examiner, suspect, grounds, paired, reported) else continue
    reported.add(finding)
    findings.push(finding)
  }

  findings
}

// Returns the suspects, in the order of their turns.
fn suspects_among(edit examiner: Examiner, paired: [Topic]) -> Map<Topic, Grounds> {
  claim identical(examiner.versions, old examiner.versions)

  // If two questions are out of order, one of them is a suspect.
  claim every first: Topic, second: Topic {
    if is_reordered(examiner.versions, first, second) { result.has(first) or result.has(second) }
  }

  versions = examiner.versions
  copied = paired.filter(topic => versions.has_copies(topic))
  on_paper = paired.filter(topic => not versions.has_copies(topic))
  online = paired_topics(versions, :online).filter(topic => not versions.has_copies(topic))
  displaced = diff.items(on_paper, online).filter_map(change => {
    if change is :removed(index) { on_paper[index] } else { none }
  })

  // Nothing is proved about the library's diff, and "Same" depends on it.
  if not is_in_order_without(versions, Set.of(displaced + copied)) {
    panic("a diff keeps the rest in order")
  }

  var suspects = Map<Topic, Grounds>()
  add_suspects(edit suspects, blame.assign(edit examiner, on_paper, Set.of(displaced)), :blamed)
  add_suspects(edit suspects, copied, :copied)
  add_suspects(edit suspects, displaced, :displaced)
  suspects
}

// One that's already a suspect keeps its turn and its grounds.
fn add_suspects(edit suspects: Map<Topic, Grounds>, topics: [Topic], grounds: Grounds) {
  claim every topic: Topic {
    suspects.has(topic) == ((old suspects).has(topic) or topics.has(topic))
  }

  for topic in topics { _ = suspects.get_or_insert(topic, grounds) }
}

fn paired_topics(versions: Questionnaire, version: Version) -> List<Topic> {
  claim every topic: Topic {
    if versions.has(:paper, topic) and versions.has(:online, topic) { result.has(topic) }
  }

  var topics = Set<Topic>()
  questions = versions.questions(version)
  for position, question in questions {
    invariant every done in questions[..position] {
      topics.has(done.topic) or not versions.has(version.other(), done.topic)
    }

    if versions.has(version.other(), question.topic) { _ = topics.add(question.topic) }
  }

  topics.keys()
}

// Returns whether the versions have their paired questions once each and in one order, apart from
// those left out.
fn is_in_order_without(versions: Questionnaire, left_out: Set<Topic>) -> Bool {
  claim if result {
    every first: Topic, second: Topic {
      if is_reordered(versions, first, second) { left_out.has(first) or left_out.has(second) }
    }
  }

  var latest: Size = 0
  for index, question in versions.questions(:paper) {
    invariant every position in 0..index {
      topic = versions.forms.paper.questions[position].topic
      if not left_out.has(topic) and versions.has(:online, topic) {
        not versions.has_copies(topic) and versions.copies(:online, topic)[0] <= latest
      }
    }

    invariant every first: Topic, second: Topic {
      if is_reordered(versions, first, second) and versions.copies(:paper, second)[0] < index {
        left_out.has(first) or left_out.has(second) or versions.has_copies(first)
      }
    }

    if left_out.has(question.topic) { continue }
    online = versions.copies(:online, question.topic).first() else continue
    if online < latest or versions.has_copies(question.topic) { return false }
    latest = online
  }

  true
}

// Some copy of `first` is before one of `second` on paper, and some copy is after one online.
fn is_reordered(versions: Questionnaire, first: Topic, second: Topic) -> Bool {
  is_before(versions, :paper, first, second)
    and is_before(versions, :online, second, first)
    and first != second
}

fn is_before(versions: Questionnaire, version: Version, first: Topic, second: Topic) -> Bool {
  versions.copies(version, first).first() is some(a)
    and versions.copies(version, second).last() is some(b)
    and a < b
}

// A question that has moved past fifty others is one mistake, so this returns just one finding for
// it: the first of those that weigh the most, leaving out what has been reported.
fn best_finding(
  edit examiner: Examiner,
  suspect: Topic,
  grounds: Grounds,
  paired: [Topic],
  reported: Reported,
) -> Finding? {
  proved require every topic: Topic {
    if examiner.versions.has(:paper, topic) and examiner.versions.has(:online, topic) {
      paired.has(topic)
    }
  }

  claim identical(examiner.versions, old examiner.versions)
  claim if result is some(finding) { is_true_move(examiner.versions, finding) }
  claim if result is none and reported.is_empty() {
    every other: Topic { is_in_place(examiner.versions, suspect, other) }
  }

  versions = examiner.versions
  place = max(last_position(versions, :paper, suspect), last_position(versions, :online, suspect))
  var budget = Budget.shared_by(place + 1, examiner.limit), best: Finding? = none
  for index, other in paired {
    invariant identical(examiner.versions, versions)
    invariant if best is some(finding) { is_true_move(versions, finding) }
    invariant if best is none and reported.is_empty() {
      every i in 0..index { is_in_place(versions, suspect, paired[i]) }
    }

    crossings = crossings_of(versions, suspect, other)
    for count, crossing in crossings {
      invariant identical(examiner.versions, versions)
      invariant if best is some(finding) { is_true_move(versions, finding) }
      invariant if best is none and reported.is_empty() {
        (every i in 0..index { is_in_place(versions, suspect, paired[i]) })
          and every i in 0..count { affects_nobody(versions, crossings[i].difference()) }
      }

      difference = crossing.difference()
      if reported.differences.has(difference) { continue }

      // Copies have no one place, so it's unclear which has moved if either question has them.
      said =
        reported.standing_for(crossing, if versions.has_copies(other) { :copied } else { grounds })
      if said == :shown { continue }

      finding = Finding { difference, outcome: examiner.examine(difference, edit budget) }
      weight = Weight.of(finding)
      if weight == :shown { return finding }
      if weight.exceeds(said) and weight.exceeds(Weight.of(best)) { best = finding }
    }
  }

  best
}

fn last_position(versions: Questionnaire, version: Version, topic: Topic) -> Size {
  versions.copies(version, topic).last() else panic("what has moved is in both versions")
}

// With copies, a question can be on both sides of the other in each version.
fn crossings_of(versions: Questionnaire, suspect: Topic, passed: Topic) -> List<Crossing> {
  claim if every crossing in result { affects_nobody(versions, crossing.difference()) } {
    is_in_place(versions, suspect, passed)
  }

  var crossings = List<Crossing>()
  if is_reordered(versions, suspect, passed) {
    crossings.push(Crossing { suspect, direction: :later, passed })
  }

  if is_reordered(versions, passed, suspect) {
    crossings.push(Crossing { suspect, direction: :earlier, passed })
  }

  crossings
}

// How much a finding says about a change of order, from the least to the most.
type Weight = nothing | hidden | undecided | shown

fn Weight.of(finding: Finding?) -> Weight {
  match finding?.outcome {
    some(:shown(_)) => :shown
    some(:undecided) => :undecided
    some(:hidden) => :hidden
    some(:affects_nobody) | some(:allowed(_)) | none => :nothing
  }
}

fn Weight.exceeds(self, other: Weight) -> Bool { Int(self) > Int(other) }

fn heavier(a: Weight, b: Weight) -> Weight {
  if a.exceeds(b) { a } else { b }
}

// The changes of order that have a finding, and the most that those say of each question's going
// later or earlier.
type Reported {
  differences: Set<Difference> = Set(),
  later: Map<Topic, Weight> = Map(),
  earlier: Map<Topic, Weight> = Map(),
}

fn Reported.add(edit self, finding: Finding) {
  :reordered(first, second) = finding.difference else panic("it's a change of order")
  _ = @differences.add(finding.difference)
  @later[first] = heavier(@going(first, :later), Weight.of(finding))
  @earlier[second] = heavier(@going(second, :earlier), Weight.of(finding))
}

fn Reported.going(self, topic: Topic, direction: Direction) -> Weight {
  (if direction == :later { @later } else { @earlier }).get(topic) else :nothing
}

// Returns the weight of the findings that may be about the same move as this crossing. A finding
// for it has to weigh more. The weaker the grounds are, the more findings can stand for it.
fn Reported.standing_for(self, crossing: Crossing, grounds: Grounds) -> Weight {
  claim if @is_empty() { result == :nothing }

  Crossing { suspect, direction, passed } = crossing
  same_way = heavier(@going(suspect, direction), @going(passed, direction.opposite()))
  match grounds {
    :blamed => :nothing
    :copied => same_way
    // The question that it has passed can have gone both ways, for different people.
    :displaced => heavier(same_way, @going(passed, direction))
  }
}

spec fn Reported.is_empty(self) -> Bool {
  @differences.is_empty() and @later.is_empty() and @earlier.is_empty()
}

spec fn is_true_move(versions: Questionnaire, finding: Finding) -> Bool {
  finding.difference is :reordered(..)
    and finding.outcome is :shown(_) | :hidden | :undecided
    and finding.outcome.is_true_of(versions, finding.difference)
}

// Nobody is asked the topic on the other side of another one.
spec fn is_in_place(versions: Questionnaire, topic: Topic, other: Topic) -> Bool {
  affects_nobody(versions, :reordered(topic, other))
    and affects_nobody(versions, :reordered(other, topic))
}
