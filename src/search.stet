// Looks for a respondent who shows a given difference, among all possible respondents.
part proofs/search

import ./audiences { Audience, Progress, known }
import ./diagrams { Group, Store, TooLarge }
import ./doubts { Doubt }
import ./examples { Difference, Example }
import ./forms { Form, Question, Test, Topic }
import ./interviews { Respondent }
import ./meaning { accepts, copy_met, is_asked }
import ./outcomes { Outcome }
import ./pairing { Both, Questionnaire, Version }
import ./spaces { Space }

// What's known about one question of one version.
type Reach {
  audience: Audience,
  meeting: Group?,  // Those of the audience who weren't asked an earlier copy.
  so_far: Group?,   // The audiences of this copy and the earlier ones.
  not_offered: Group?,
}

// Those who are in both groups can go no further.
type Obstacle { audience: Group?, not_offered: Group? }

pub type Search {
  pub readonly versions: read Questionnaire,
  space: Space,
  reaches: Both<List<Reach>>,
  // For each question with copies, the people whose answer neither version offers them.
  rejections: List<Obstacle>,
  doubt: Doubt?,
}
  claim every person: Respondent { @space.has(person) == @versions.is_respondent(person) }

pub fn Search.new(edit store: Store, versions: Questionnaire, take space: Space) -> Search {
  proved require space.is_for(store)
  proved require every person: Respondent { space.has(person) == versions.is_respondent(person) }
  claim result.fits(store), identical(result.versions, versions)

  var paper = Survey {}, online = Survey {}
  for version in versions.side_by_side() {
    invariant paper.fits(store, space, versions.forms.paper)
    invariant online.fits(store, space, versions.forms.online), space.is_for(store)

    match version {
      :paper => paper.advance(edit store, space, versions.forms.paper)
      :online => online.advance(edit store, space, versions.forms.online)
    }
  }

  reaches = Both { paper: take paper.reaches, online: take online.reaches }
  var search = Search { versions, space, reaches, rejections: [], doubt: Doubt.of(versions) }
  for topic in versions.topics_with_copies() {
    invariant search.fits(store), identical(search.versions, versions)

    search.rejections.push(search.rejection(edit store, topic))
  }

  search
}

// The groups are right, as the store now stands.
pub spec fn Search.fits(self, store: Store) -> Bool {
  @space.is_for(store)
    and are_right(store, @space, @versions.forms.paper, @reaches.paper)
    and are_right(store, @space, @versions.forms.online, @reaches.online)
    and every each in @rejections { are_impossible(store, @space, @versions, each.audience) }
}

// What's known about one version's questions so far.
type Survey {
  progress: Progress = Progress(),
  reaches: List<Reach> = [],
  latest_copies: Map<Topic, Size> = Map(),
}

fn Survey.advance(edit self, edit store: Store, space: Space, form: Form) {
  proved require space.is_for(store), @fits(store, space, form)
  claim store.preserves(old store), @fits(store, space, form)

  position = @reaches.size
  @progress.advance(edit store, space, form)
  previous = @latest_copies.put(form.questions[position].topic, position)
  earlier: Group? = if previous is some(at) { @reaches[at].so_far } else { :nobody }
  @reaches.push(reach_of(edit store, space, form, position, @progress.audiences[position], earlier))
}

// `earlier` is the people who have already met a copy of the question.
fn reach_of(
  edit store: Store,
  space: Space,
  form: Form,
  position: Size,
  audience: Audience,
  earlier: Group?,
) -> Reach {
  proved require space.is_for(store), position < form.questions.size
  proved require audiences.is_right(store, space, form, position, audience)
  proved require have_met(store, space, form, form.questions[position].topic, position, earlier)
  claim store.preserves(old store), result.is_right(store, space, form, position)

  spec topic = form.questions[position].topic
  prove every person: Respondent {
    met = copy_met(form, person, topic, form.questions.size)
    if is_asked(form, person, position) {
      met is some(at) and at <= position
    } else {
      met != position
    }
  }

  meeting = store.attempt(task => task.without(known(audience), known(earlier)))
  prove store.preserves(old store), meet(store, space, form, topic, position, meeting)
  so_far = store.attempt(task => task.either(known(audience), known(earlier)))
  prove store.preserves(old store), meet(store, space, form, topic, position, meeting)
  prove have_met(store, space, form, topic, position + 1, so_far)
  not_offered = store.attempt(task => space.not_offered(edit task, form.questions[position]))
  Reach { audience, meeting, so_far, not_offered }
}

// Finds who is asked a question with copies, but is offered their answer by neither version.
fn Search.rejection(self, edit store: Store, topic: Topic) -> Obstacle {
  proved require @fits(store), @versions.has_copies(topic)
  claim store.preserves(old store), are_impossible(store, @space, @versions, result.audience)

  not_offered = store.attempt(task => @not_always_offered(edit task, topic))
  if not_offered == Group.nobody { return Obstacle { audience: :nobody, not_offered } }

  // These steps only make the proof quicker.
  prove store.preserves(old store), @fits(store)
  spec before = store
  audience = store.attempt(task => @rejected(edit task, topic))
  prove store.preserves(before)
  Obstacle { audience, not_offered }
}

fn Search.not_always_offered(self, edit store: Store, topic: Topic) -> Group {
  claim store.preserves(old store)

  var found: Group = :nobody
  for version in Version.all {
    for position in @versions.copies(version, topic) {
      found = store.either(found, known(@reaches.of(version)[position].not_offered))
    }
  }

  found
}

fn Search.rejected(self, edit store: Store, topic: Topic) -> Group {
  proved require @fits(store), @versions.has_copies(topic)
  claim store.preserves(old store)
  claim if succeeds { are_impossible(store, @space, @versions, result) }

  on_paper = @accepted(edit store, :paper, topic)
  online = @accepted(edit store, :online, topic)
  accepted = store.either(on_paper, online)
  asked = store.either(known(@audience(:paper, topic)), known(@audience(:online, topic)))
  store.without(asked, accepted)
}

// Returns the people who meet a copy of the question that offers their answer.
fn Search.accepted(self, edit store: Store, version: Version, topic: Topic) -> Group {
  proved require @fits(store)
  claim store.preserves(old store)
  claim if succeeds {
    store.owns(result) and every person: Respondent {
      if @space.has(person) and @versions.accepts(version, topic, person) {
        @space.is_in(store, result, person)
      }
    }
  }

  var found: Group = :nobody
  copies = @versions.copies(version, topic)
  for index, position in copies {
    invariant store.preserves(old store), store.owns(found)
    invariant every person: Respondent {
      if @space.has(person)
          and @versions.accepts(version, topic, person)
          and @versions.met(version, topic, person) is some(met)
          and copies[..index].has(met) {
        @space.is_in(store, found, person)
      }
    }

    reach = @reaches.of(version)[position]
    offered = store.without(known(reach.meeting), known(reach.not_offered))
    found = store.either(found, offered)
  }

  found
}

// Leaves the store's groups as they were. Each search for an example can take that many steps.
pub fn Search.examine(self, edit store: Store, difference: Difference, steps: Size) -> Outcome {
  proved require @fits(store)
  claim store.preserves(old store), store.size() == old store.size()
  claim result.is_true_of(@versions, difference)

  outcome = @try_to_find(edit store, difference, :both_versions, steps)
  if outcome is :shown(_) | :affects_nobody or difference is :skipped(..) | :reordered(..) {
    return outcome
  }

  fallback = @try_to_find(edit store, difference, :own_version, steps)
  may_be_gap = difference is :missing_answer(_, topic, :within(_)) and @versions.has_copies(topic)
  if fallback is :shown(_) | :affects_nobody or not may_be_gap { return fallback }

  gap = @try_to_find(edit store, difference, :gap, steps)
  if gap is :undecided { @try_to_find(edit store, difference, :offered_gap, steps) } else { gap }
}

// Returns whether the rules bring anybody to the difference, or none if that's too large.
pub fn Search.affects_anybody(
  self,
  edit store: Store,
  difference: Difference,
  steps: Size,
) -> Bool? {
  proved require @fits(store)
  claim store.preserves(old store)

  size = store.size()
  found = store.attempt_within(steps, task => @affected(edit task, difference) != :nobody)
  store.shrink_to(size)
  found
}

// What's missing from one version is best shown by somebody who gets to its place in both. If
// there's nobody, or that's too large, it's enough that they get there in the version that has it.
// Last come the copies for which a span is narrower than what some of the others lack. That
// depends on both routes, so it may take a search for somebody whose answers are offered on them.
type Through = both_versions | own_version | gap | offered_gap

fn Search.try_to_find(
  self,
  edit store: Store,
  difference: Difference,
  through: Through,
  steps: Size,
) -> Outcome {
  proved require @fits(store)
  claim store.preserves(old store), store.size() == old store.size()
  claim result.is_true_of(@versions, difference)

  size = store.size()
  outcome =
    store.attempt_within(steps, task => @find(edit task, difference, through)) else :undecided
  store.shrink_to(size)
  outcome
}

fn Search.find(self, edit store: Store, difference: Difference, through: Through) -> Outcome {
  proved require @fits(store)
  claim store.preserves(old store)
  claim if succeeds { result.is_true_of(@versions, difference) }

  affected = @affected(edit store, difference)
  if affected == :nobody { return :affects_nobody }
  proof spaces.is_canonical(@space, store, affected, :nobody)

  (group, stops) = @getting_there(edit store, difference, through, affected) else {
    is_real = some_unstuck(edit store, affected, @rejections) != :nobody
    return if is_real { :hidden } else { :affects_nobody }
  }

  briefest = @briefest(edit store, stops, group)
  example = Example.like(@versions, difference, @space.member(store, briefest)) else {
    if through == :gap { return :undecided }
    panic("the diagrams agree with the interviews")
  }

  if @doubt is some(doubt) and doubt.undermines(difference, example) { return :undecided }
  :shown(example)
}

pub fn Search.audiences(self, topic: Topic) -> Both<Audience> {
  Both { paper: @audience(:paper, topic), online: @audience(:online, topic) }
}

// The people whom the version asks any copy of the question.
fn Search.audience(self, version: Version, topic: Topic) -> Audience {
  @asked_before(version, topic, @versions.questions(version).size)
}

fn Search.asked_before(self, version: Version, topic: Topic, end: Size) -> Group? {
  claim every store: Store {
    if @fits(store) {
      have_met(store, @space, @versions.forms.of(version), topic, end, result)
    }
  }

  copies = @versions.copies(version, topic)
  last = copies[..copies.partition_point(position => position < end)].last() else return :nobody
  @reaches.of(version)[last].so_far
}

fn Search.meeting(self, version: Version, position: Size) -> Group {
  known(@reaches.of(version)[position].meeting)
}

// One audience can show that the difference affects nobody, even if the others are too large.
fn Search.rules_out(self, difference: Difference) -> Bool {
  match difference {
    :skipped(asked_in, topic) => {
      @asks_nobody(asked_in, topic) or @audience(asked_in.other(), topic) == Group.everybody
    }
    :missing_question(only_in, topic) | :missing_answer(only_in, topic, _) => {
      @asks_nobody(only_in, topic)
    }
    :reordered(first, second) => {
      Version.all.any(version => @asks_nobody(version, first) or @asks_nobody(version, second))
    }
  }
}

fn Search.asks_nobody(self, version: Version, topic: Topic) -> Bool {
  @audience(version, topic) == Group.nobody
}

// Returns the people whom the rules would bring to the difference, if nobody got stuck.
fn Search.affected(self, edit store: Store, difference: Difference) -> Group {
  proved require @fits(store)
  claim store.preserves(old store)
  claim if succeeds {
    store.owns(result) and every person: Respondent {
      if @space.has(person) {
        @space.is_in(store, result, person) == difference.affects(@versions, person)
      }
    }
  }

  if @rules_out(difference) { return :nobody }

  match difference {
    :skipped(asked_in, topic) => {
      store.without(known(@audience(asked_in, topic)), known(@audience(asked_in.other(), topic)))
    }
    :missing_question(only_in, topic) => known(@audience(only_in, topic))
    :missing_answer(only_in, topic, test) => {
      passing = @space.passing(edit store, topic, test)
      offered = @offered_alone(edit store, only_in, topic, test)
      store.both(offered, passing)
    }
    :reordered(first, second) => {
      online = @asked_in_order(edit store, :online, second, first, :everybody)
      @asked_in_order(edit store, :paper, first, second, online)
    }
  }
}

// Returns the people who are offered these answers by their copy of the question in just one
// version.
fn Search.offered_alone(
  self,
  edit store: Store,
  only_in: Version,
  topic: Topic,
  answers: Test,
) -> Group {
  proved require @fits(store)
  claim store.preserves(old store)
  claim if succeeds {
    store.owns(result) and every person: Respondent {
      if @space.has(person) {
        @space.is_in(store, result, person)
          == (@versions.met(only_in, topic, person) is some(own)
            and @versions.offers_alone_to(only_in, own, topic, answers, person))
      }
    }
  }

  var found: Group = :nobody
  copies = @versions.copies(only_in, topic)
  for index, own in copies {
    invariant store.preserves(old store), store.owns(found)
    invariant every person: Respondent {
      if @space.has(person) {
        @space.is_in(store, found, person)
          == (@versions.met(only_in, topic, person) is some(met)
            and copies[..index].has(met)
            and @versions.offers_alone_to(only_in, met, topic, answers, person))
      }
    }

    lacking = @lacking(edit store, only_in, own, topic, answers)
    offered = store.both(@meeting(only_in, own), lacking)
    found = store.either(found, offered)
  }

  found
}

// Returns the people to whom the other version doesn't offer these answers, if the copy at `own`
// does.
fn Search.lacking(
  self,
  edit store: Store,
  only_in: Version,
  own: Size,
  topic: Topic,
  answers: Test,
) -> Group {
  proved require @fits(store)
  claim store.preserves(old store)
  claim if succeeds {
    store.owns(result) and every person: Respondent {
      if @space.has(person) {
        @space.is_in(store, result, person)
          == @versions.offers_alone_to(only_in, own, topic, answers, person)
      }
    }
  }

  if @versions.always_offers_alone(only_in, own, topic, answers) { return :everybody }

  // If each copy has a choice of its own, this saves trying every pair of copies for each.
  offer = @versions.questions(only_in)[own].offer
  if answers is :includes(key) and not offer.has_choice(key) { return :nobody }

  var found: Group = :nobody
  copies = @versions.copies(only_in.other(), topic)
  for index, theirs in copies {
    invariant store.preserves(old store), store.owns(found)
    invariant every person: Respondent {
      if @space.has(person) {
        @space.is_in(store, found, person)
          == (@versions.met(only_in.other(), topic, person) is some(met)
            and copies[..index].has(met)
            and @versions.offers_alone(only_in, own, met, answers))
      }
    }

    if @versions.offers_alone(only_in, own, theirs, answers) {
      found = store.either(found, @meeting(only_in.other(), theirs))
    }
  }

  prove every person: Respondent {
    if @space.has(person) {
      @space.is_in(store, found, person)
        == (@versions.met(only_in.other(), topic, person) is some(met)
          and @versions.offers_alone(only_in, own, met, answers))
    }
  }

  if not @versions.is_gap(only_in, own, topic, answers) { return found }
  skipping = @not_asked(edit store, only_in.other(), topic)
  store.either(found, skipping)
}

// Returns the people whom the version asks no copy of the question.
fn Search.not_asked(self, edit store: Store, version: Version, topic: Topic) -> Group {
  proved require @fits(store)
  claim store.preserves(old store)
  claim if succeeds {
    store.owns(result) and every person: Respondent {
      if @space.has(person) {
        @space.is_in(store, result, person) == not @versions.asks(version, topic, person)
      }
    }
  }

  store.without(:everybody, known(@audience(version, topic)))
}

// Returns those of the group whom the version asks `first`, and later `second`.
fn Search.asked_in_order(
  self,
  edit store: Store,
  version: Version,
  first: Topic,
  second: Topic,
  group: Group,
) -> Group {
  proved require @fits(store), store.owns(group)
  claim store.preserves(old store)
  claim if succeeds {
    store.owns(result) and every person: Respondent {
      if @space.has(person) {
        @space.is_in(store, result, person)
          == (@space.is_in(old store, group, person)
            and @versions.asks_in_order(version, first, second, person))
      }
    }
  }

  var found: Group = :nobody
  copies = @versions.copies(version, second)
  for index, later in copies {
    invariant store.preserves(old store), store.owns(found)
    invariant every person: Respondent {
      if @space.has(person) {
        @space.is_in(store, found, person)
          == (@space.is_in(old store, group, person)
            and @versions.asks_in_order(version, first, second, person)
            and @versions.met(version, second, person) is some(met)
            and copies[..index].has(met))
      }
    }

    earlier = known(@asked_before(version, first, later))
    prove every person: Respondent {
      if @space.has(person) and @versions.met(version, second, person) == later {
        @space.is_in(store, earlier, person)
          == @versions.asks_in_order(version, first, second, person)
      }
    }

    if earlier == :nobody { continue }
    meeting = store.both(@meeting(version, later), group)
    prove store.preserves(old store),
      every person: Respondent {
        if @space.has(person) {
          @space.is_in(store, meeting, person)
            == (@space.is_in(old store, group, person)
              and @versions.met(version, second, person) == later)
        }
      }

    in_order = store.both(earlier, meeting)
    prove store.preserves(old store),
      every person: Respondent {
        if @space.has(person) {
          @space.is_in(store, in_order, person)
            == (@space.is_in(old store, group, person)
              and @versions.asks_in_order(version, first, second, person)
              and @versions.met(version, second, person) == later)
        }
      }

    found = store.either(found, in_order)
  }

  found
}

// Returns some of the affected people who aren't stuck before the difference, and where their
// routes stop, or none if all are stuck. That depends on the copies that they meet.
fn Search.getting_there(
  self,
  edit store: Store,
  difference: Difference,
  through: Through,
  affected: Group,
) -> (Group, Both<Size>)? {
  claim store.preserves(old store)

  (version, topic) = difference.lead()
  leads = @versions.copies(version, topic)
  for index, lead in leads {
    meeting = @meeting_or_left(edit store, affected, version, leads, index)
    if meeting == :nobody { continue }

    counterparts = difference.counterparts(@versions, lead)
    is_missing_there = difference is not :missing_answer(_, _, answers)
      or @versions.always_offers_alone(version, lead, topic, answers)
      or through is :gap | :offered_gap and @versions.is_gap(version, lead, topic, answers)
    if counterparts.is_empty() or through != :both_versions and is_missing_there {
      stops = difference.stops(lead, counterparts.last())
      var obstacles = @before(stops, version)
      if through == :offered_gap { obstacles += @offered_by_neither(edit store, stops, version) }
      group = some_unstuck(edit store, meeting, obstacles)
      if group != :nobody { return (group, stops) }
      continue
    }

    for at, counterpart in counterparts {
      in_both = @meeting_or_left(edit store, meeting, version.other(), counterparts, at)
      if in_both == :nobody { continue }

      stops = difference.stops(lead, counterpart)
      group = @getting_to(edit store, difference, stops, in_both)
      if group != :nobody { return (group, stops) }
    }
  }

  none
}

// Returns the other version's obstacles, but for the answers that this one takes.
fn Search.offered_by_neither(
  self,
  edit store: Store,
  stops: Both<Size>,
  version: Version,
) -> List<Obstacle> {
  claim store.preserves(old store)

  var obstacles = @before(stops, version.other())
  for position, edit obstacle in obstacles {
    invariant store.preserves(old store)

    if obstacle.not_offered == Group.nobody { continue }
    topic = @versions.questions(version.other())[position].topic
    asked = @asked_before(version, topic, stops.of(version))
    obstacle.not_offered = store.without(known(obstacle.not_offered), known(asked))
  }

  obstacles
}

// Returns those of the group who meet one of the copies. The last also gets those who meet none.
fn Search.meeting_or_left(
  self,
  edit store: Store,
  group: Group,
  version: Version,
  copies: [Size],
  index: Size,
) -> Group {
  claim store.preserves(old store)

  if index + 1 < copies.size { return store.both(group, @meeting(version, copies[index])) }
  if index == 0 { return group }
  store.without(group, known(@reaches.of(version)[copies[index - 1]].so_far))
}

// Returns some of the group who get to the difference in both versions, or nobody if none do.
fn Search.getting_to(
  self,
  edit store: Store,
  difference: Difference,
  stops: Both<Size>,
  group: Group,
) -> Group {
  claim store.preserves(old store)

  match difference {
    :skipped(..) | :reordered(..) => {
      some_unstuck(edit store, group, @before(stops, :paper) + @before(stops, :online))
    }
    :missing_question(only_in, _) => {
      some_unstuck(edit store, group, @before(stops, only_in) + @before(stops, only_in.other()))
    }
    :missing_answer(only_in, _, _) => {
      there = @before(stops, only_in.other())
      lacking = there.size - 1

      // If that audience is too large, it's still worth getting as far as the question.
      asked_in_both = store.both(group, there[lacking].audience else :everybody)
      some_unstuck(edit store, asked_in_both, @before(stops, only_in) + there[..lacking])
    }
  }
}

// Narrows the group to people with short interviews, by avoiding each question on the way that can
// still be avoided. Questions with the same audience go together, and the largest such set is
// first.
fn Search.briefest(self, edit store: Store, stops: Both<Size>, group: Group) -> Group {
  claim store.preserves(old store)

  var question_counts = Map<Group, Int>()
  for version in Version.all {
    for question in @before(stops, version) {
      if question.audience is some(audience) { question_counts.increment(audience) }
    }
  }

  var briefest = group
  for (audience, _) in question_counts.into_list().sorted_by(((_, count)) => -count) {
    // A longer example is better than none.
    spared = store.without(briefest, audience) catch TooLarge {} { break }
    if spared != :nobody { briefest = spared }
  }

  briefest
}

fn Search.before(self, stops: Both<Size>, version: Version) -> List<Obstacle> {
  @reaches.of(version)[..stops.of(version)].map(reach => {
    Obstacle { audience: reach.audience, not_offered: reach.not_offered }
  })
}

// Returns some of the group's people who aren't stuck at any of the questions, or nobody if all
// are.
//
// Somebody is stuck if their answer isn't offered and they're asked for it. Tracking both for every
// question can be exponential, so this first settles for people with an offered answer, or else for
// those who aren't asked. It only tracks the questions for which that leaves nobody.
fn some_unstuck(edit store: Store, group: Group, questions: [Obstacle]) -> Group {
  claim store.preserves(old store)
  claim if succeeds and result == :nobody and are_owned(old store, group, questions) {
    every point: [Int] {
      if (old store).has(group, point) { is_asked_any(old store, questions, point) }
    }
  }

  var possible = group
  var untracked = questions.filter(question => question.not_offered != Group.nobody)
  while possible != :nobody {
    invariant store.preserves(old store), every question in untracked { questions.has(question) }
    invariant if are_owned(old store, group, questions) {
      store.owns(possible) and every point: [Int] {
        if (old store).has(group, point) {
          store.has(possible, point) or is_asked_any(old store, questions, point)
        }
      }
    }

    var narrowed = possible, blocking: Size? = none
    for index, question in reverse untracked {
      offered = store.without(narrowed, known(question.not_offered))
      narrowed = if offered != :nobody {
        offered
      } else {
        store.without(narrowed, known(question.audience))
      }

      if narrowed == :nobody {
        blocking = index
        break
      }
    }

    question = untracked.remove(blocking else return narrowed)
    stuck = store.both(known(question.audience), known(question.not_offered))
    possible = store.without(possible, stuck)
  }

  :nobody
}
