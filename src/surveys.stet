// Goes through both forms once, and keeps the groups of people that every difference is judged by.
part proofs/surveys

import ./audiences { Audience, Progress, known }
import ./diagrams { Group, Store }
import ./forms { Form, Question, Topic }
import ./interviews { Respondent }
import ./meaning { accepts, copy_met, is_asked }
import ./meaning_of_same { is_possible, is_respondent }
import ./questionnaires { Questionnaire }
import ./spaces { Space }
import ./versions { Both, Version }

// What's known about one question of one version. A group is none if it was too large to work out.
pub data Reach {
  audience: Audience,
  meeting: Group?,      // Those of the audience who weren't asked an earlier copy.
  so_far: Group?,       // The audiences of this copy and the earlier ones.
  not_offered: Group?,  // Those whose answer it doesn't offer, whether or not they're asked it.
}

// What's known about the answers to a question with copies.
pub data Rejection {
  rejected: Group?,     // Those who are asked it, but are offered their answer by neither version.
  not_offered: Group?,  // Those whose answer some copy lacks. That takes in all who are rejected.
}

pub type Survey {
  pub readonly versions: read Questionnaire,
  pub readonly space: Space,
  pub readonly reaches: Both<List<Reach>>,
  pub readonly rejections: List<Rejection>,
}
  claim every person: Respondent { @space.has(person) == is_respondent(@versions, person) }

pub fn Survey.new(edit store: Store, versions: Questionnaire, take space: Space) -> Survey {
  proved require space.is_for(store)
  proved require every person: Respondent { space.has(person) == is_respondent(versions, person) }
  claim result.fits(store), identical(result.versions, versions)

  var paper = FormSurvey {}, online = FormSurvey {}
  for version in side_by_side(versions) {
    invariant paper.fits(store, space, versions.forms.paper)
    invariant online.fits(store, space, versions.forms.online), space.is_for(store)

    match version {
      :paper => paper.advance(edit store, space, versions.forms.paper)
      :online => online.advance(edit store, space, versions.forms.online)
    }
  }

  reaches = Both { paper: take paper.reaches, online: take online.reaches }
  var survey = Survey { versions, space, reaches, rejections: [] }
  for topic in versions.topics_with_copies() {
    survey.rejections.push(survey.rejection(edit store, topic))
  }

  survey
}

// The groups are right, as the store now stands.
pub spec fn Survey.fits(self, store: Store) -> Bool {
  @space.is_for(store)
    and are_right(store, @space, @versions.forms.paper, @reaches.paper)
    and are_right(store, @space, @versions.forms.online, @reaches.online)
    and every each in @rejections { are_impossible(store, @space, @versions, each.rejected) }
}

// Returns an order in which to go through both forms, with a version for each of its questions.
// Questions at the end of both come after all the others, even if one form is much longer.
fn side_by_side(versions: Questionnaire) -> List<Version> {
  var ranked = List<((Size, Size), Version)>()
  for version in Version.all {
    var there: Size = 0, ranks = List<(Size, Size)>()
    for position, question in versions.questions(version) {
      there = versions.copies(version.other(), question.topic).first() else there
      ranks.push((max(position, there), min(position, there)))
    }

    // A question can't wait for its turn if one after it is needed sooner.
    for at in reverse 1..ranks.size { ranks[at - 1] = min(ranks[at - 1], ranks[at]) }
    ranked.extend(ranks.map(rank => (rank, version)))
  }

  ranked.sorted_by(entry => entry.0).map(entry => entry.1)
}

// What's known about one version's questions so far.
type FormSurvey {
  progress: Progress = Progress(),
  reaches: List<Reach> = [],
  latest_copies: Map<Topic, Size> = Map(),
}

fn FormSurvey.advance(edit self, edit store: Store, space: Space, form: Form) {
  proved require space.is_for(store), @fits(store, space, form)
  claim store.preserves(old store), @fits(store, space, form)

  position = @reaches.size
  @progress.advance(edit store, space, form)
  previous = @latest_copies.put(form.questions[position].topic, position)
  earlier: Group? = if previous is some(at) { @reaches[at].so_far } else { :nobody }
  @reaches.push(reach_of(edit store, space, form, position, @progress.audiences[position], earlier))
}

// `earlier` is the people who have already met a copy of the question.
fn reach_of(
  edit store: Store,
  space: Space,
  form: Form,
  position: Size,
  audience: Audience,
  earlier: Group?,
) -> Reach {
  proved require space.is_for(store), position < form.questions.size
  proved require audiences.is_right(store, space, form, position, audience)
  proved require have_met(store, space, form, form.questions[position].topic, position, earlier)
  claim store.preserves(old store), result.is_right(store, space, form, position)

  spec topic = form.questions[position].topic
  prove every person: Respondent {
    met = copy_met(form, person, topic, form.questions.size)
    if is_asked(form, person, position) {
      met is some(at) and at <= position
    } else {
      met != position
    }
  }

  meeting = store.attempt(task => task.without(known(audience), known(earlier)))
  prove store.preserves(old store), meet(store, space, form, topic, position, meeting)
  so_far = store.attempt(task => task.either(known(audience), known(earlier)))
  prove store.preserves(old store), meet(store, space, form, topic, position, meeting)
  prove have_met(store, space, form, topic, position + 1, so_far)
  not_offered = store.attempt(task => space.not_offered(edit task, form.questions[position]))
  Reach { audience, meeting, so_far, not_offered }
}

fn Survey.rejection(self, edit store: Store, topic: Topic) -> Rejection {
  proved require @fits(store), @versions.has_copies(topic)
  claim store.preserves(old store), are_impossible(store, @space, @versions, result.rejected)

  not_offered = store.attempt(task => @not_always_offered(edit task, topic))
  if not_offered == Group.nobody { return Rejection { rejected: :nobody, not_offered } }

  // This step only makes the proof quicker.
  prove store.preserves(old store), @fits(store)
  rejected = store.attempt(task => @rejected(edit task, topic))
  Rejection { rejected, not_offered }
}

fn Survey.not_always_offered(self, edit store: Store, topic: Topic) -> Group {
  claim store.preserves(old store)

  var found: Group = :nobody
  for version in Version.all {
    for position in @versions.copies(version, topic) {
      found = store.either(found, known(@reaches.of(version)[position].not_offered))
    }
  }

  found
}

fn Survey.rejected(self, edit store: Store, topic: Topic) -> Group {
  proved require @fits(store), @versions.has_copies(topic)
  claim store.preserves(old store)
  claim if succeeds { are_impossible(store, @space, @versions, result) }

  on_paper = @accepted(edit store, :paper, topic)
  online = @accepted(edit store, :online, topic)
  accepted = store.either(on_paper, online)
  asked = store.either(known(@audience(:paper, topic)), known(@audience(:online, topic)))
  store.without(asked, accepted)
}

// Returns the people who meet a copy of the question that offers their answer.
fn Survey.accepted(self, edit store: Store, version: Version, topic: Topic) -> Group {
  proved require @fits(store)
  claim store.preserves(old store)
  claim if succeeds {
    store.owns(result) and every person: Respondent {
      if @space.has(person) and @versions.accepts(version, topic, person) {
        @space.is_in(store, result, person)
      }
    }
  }

  var found: Group = :nobody
  copies = @versions.copies(version, topic)
  for index, position in copies {
    invariant store.preserves(old store), store.owns(found)
    invariant every person: Respondent {
      if @space.has(person)
          and @versions.accepts(version, topic, person)
          and @versions.met(version, topic, person) is some(met)
          and copies[..index].has(met) {
        @space.is_in(store, found, person)
      }
    }

    reach = @reaches.of(version)[position]
    offered = store.without(known(reach.meeting), known(reach.not_offered))
    found = store.either(found, offered)
  }

  found
}

pub fn Survey.audiences(self, topic: Topic) -> Both<Audience> {
  Both { paper: @audience(:paper, topic), online: @audience(:online, topic) }
}

// The people whom the version asks any copy of the question.
pub fn Survey.audience(self, version: Version, topic: Topic) -> Audience {
  @asked_before(version, topic, @versions.questions(version).size)
}

pub fn Survey.asked_before(self, version: Version, topic: Topic, end: Size) -> Group? {
  claim every store: Store {
    if @fits(store) {
      have_met(store, @space, @versions.forms.of(version), topic, end, result)
    }
  }

  copies = @versions.copies(version, topic)
  last = copies[..copies.partition_point(position => position < end)].last() else return :nobody
  @reaches.of(version)[last].so_far
}

pub fn Survey.meeting(self, version: Version, position: Size) -> Group {
  known(@reaches.of(version)[position].meeting)
}
