// Decides which repeated wordings are copies of one question: those that neither version can ask
// anybody twice. The others are paired in order.
import ./audiences { Audience, Progress }
import ./diagrams { Group, Store }
import ./follow_ups
import ./forms { Form, Topic, has_distinct_topics }
import ./interviews { Respondent }
import ./meaning { is_asked, is_ready_for }
import ./questionnaires { Questionnaire }
import ./spaces { Space }

// Takes the forms as they were read.
pub fn pair(take paper: Form, take online: Form, limit: Size) -> Questionnaire {
  proved require has_distinct_topics(paper.questions), has_distinct_topics(online.questions)
  claim asks_one_copy(old paper, result.forms.paper), asks_one_copy(old online, result.forms.online)

  on_paper = overlaps_in(paper, limit)
  on_screen = overlaps_in(online, limit)
  var copied = Set<Topic>(), in_doubt = Set<Topic>()
  for topic in on_paper.keys() + on_screen.keys() {
    invariant every each in copied {
      (on_paper.get(each) else :nobody) == :nobody and (on_screen.get(each) else :nobody) == :nobody
    }

    overlaps: List<Overlap> = [on_paper.get(topic) else :nobody, on_screen.get(topic) else :nobody]
    if overlaps.has(:somebody) { continue }
    _ = if overlaps.has(:too_large) { in_doubt.add(topic) } else { copied.add(topic) }
  }

  Questionnaire(paper.with_copies_of(copied), online.with_copies_of(copied), in_doubt)
}

// The form, as it was read, asks nobody two questions that have the same topic once it's paired.
spec fn asks_one_copy(form: Form, paired: Form) -> Bool {
  every later, question in paired.questions {
    every earlier in 0..later {
      paired.questions[earlier].topic != question.topic or never_asks_both(form, earlier, later)
    }
  }
}

spec fn never_asks_both(form: Form, a: Int, b: Int) -> Bool {
  every person: Respondent {
    not (is_ready_for(form, person) and is_asked(form, person, a) and is_asked(form, person, b))
  }
}

// Nobody is asked two questions with the topic's wording.
spec fn asks_once(form: Form, topic: Topic) -> Bool {
  every later, question in form.questions {
    every earlier in 0..later {
      if question.topic.first() == topic and form.questions[earlier].topic.first() == topic {
        never_asks_both(form, earlier, later)
      }
    }
  }
}

// Who is asked a wording more than once.
type Overlap = nobody | somebody | too_large

// Has the first topic of each wording that the form repeats. Only the form's own answers count,
// since any other would stop the interview.
fn overlaps_in(form: Form, limit: Size) -> Map<Topic, Overlap> {
  claim every topic: Topic {
    if (result.get(topic) else :nobody) == :nobody { asks_once(form, topic) }
  }

  repeats = repeats_in(form)
  var overlaps = Map<Topic, Overlap>()
  for topic, _ in repeats { overlaps[topic] = :too_large }
  if repeats.is_empty() { return overlaps }

  space = Space.of_form(form)
  settle(edit overlaps, form, repeats, space, limit)
  if overlaps.values().has(:too_large) and follow_ups.by_item(space, [form]) is some(by_item) {
    settle(edit overlaps, form, repeats, by_item, limit)
  }

  overlaps
}

// Works out the overlaps that are still too large, as far as it can.
fn settle(
  edit overlaps: Map<Topic, Overlap>,
  form: Form,
  repeats: Map<Topic, List<Size>>,
  space: Space,
  limit: Size,
) {
  proved require are_repeats(repeats, form), are_true_of(overlaps, form, repeats)
  proved require every person: Respondent {
    if is_ready_for(form, person) { space.has(person) }
  }

  claim are_true_of(overlaps, form, repeats)

  var store = space.store(limit), progress = Progress()
  for last, question in form.questions {
    invariant space.is_for(store), progress.fits(store, space, form)
    invariant are_true_of(overlaps, form, repeats)

    progress.advance(edit store, space, form)
    topic = question.topic.first()
    positions = repeats.get(topic) else continue
    if positions.last() != last or overlaps[topic] != :too_large { continue }

    size = store.size()
    asked = positions.map(position => progress.audiences[position])
    prove every a in 0..positions.size {
      every b in 0..positions.size {
        if a != b and are_apart(store, asked) { never_asks_both(form, positions[a], positions[b]) }
      }
    }

    overlaps[topic] = overlap_of(edit store, asked)
    store.shrink_to(size)
  }
}

spec fn are_true_of(
  overlaps: Map<Topic, Overlap>,
  form: Form,
  repeats: Map<Topic, List<Size>>,
) -> Bool {
  (every topic, _ in repeats { overlaps.has(topic) })
    and every topic, overlap in overlaps { overlap != :nobody or asks_once(form, topic) }
}

// Any two questions with one wording are listed under its first topic.
spec fn are_repeats(repeats: Map<Topic, List<Size>>, form: Form) -> Bool {
  every later, question in form.questions {
    every earlier in 0..later {
      if form.questions[earlier].topic.first() == question.topic.first() {
        repeats.get(question.topic.first()) is some(positions)
          and positions.has(earlier)
          and positions.has(later)
      }
    }
  }
}

fn repeats_in(form: Form) -> Map<Topic, List<Size>> {
  claim are_repeats(result, form)

  var repeats = Map<Topic, List<Size>>()
  for position, question in form.questions {
    invariant every done in 0..position {
      repeats.get(form.questions[done].topic.first()) is some(positions) and positions.has(done)
    }

    repeats.get_or_insert(question.topic.first(), []).push(position)
  }

  repeats.filter((_, positions) => positions.size > 1)
}

fn overlap_of(edit store: Store, asked: [Audience]) -> Overlap {
  proved require every audience in asked {
    if audience is some(group) { store.owns(group) }
  }

  claim store.preserves(old store)
  claim if result == :nobody { are_apart(old store, asked) }

  if asked.count(audience => audience != Group.nobody) <= 1 { return :nobody }

  // After work that's too large, two of the rest can still show that somebody is asked twice.
  var earlier: Group = :nobody, is_complete = true
  for index, audience in asked {
    invariant store.preserves(old store), store.owns(earlier)
    invariant if is_complete {
      are_apart(old store, asked[..index]) and every done in asked[..index] {
        done is some(group) and every point: [Int] {
          if (old store).has(group, point) { store.has(earlier, point) }
        }
      }
    }

    group = audience else {
      is_complete = false
      continue
    }

    twice = store.attempt(task => task.both(earlier, group))
    if twice is some(people) and people != :nobody { return :somebody }
    joined = store.attempt(task => task.either(earlier, group))
    if twice is none or joined is none { is_complete = false }
    earlier = joined else group
  }

  if is_complete { :nobody } else { :too_large }
}

spec fn are_apart(store: Store, asked: [Audience]) -> Bool {
  every later in 0..asked.size {
    every earlier in 0..later {
      every point: [Int] {
        (asked[earlier] is some(a) and not store.has(a, point))
          or asked[later] is some(b) and not store.has(b, point)
      }
    }
  }
}
