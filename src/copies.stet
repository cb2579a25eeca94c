// Decides which repeated wordings are copies of one question: those that neither version can ask
// anybody twice. The others are paired in order.
import ./audiences { Audience }
import ./diagrams { Group, Store }
import ./forms { Form, Topic }
import ./pairing { Questionnaire }
import ./spaces { Space }

// Takes the forms as they were read.
pub fn pair(take paper: Form, take online: Form, limit: Size) -> Questionnaire {
  on_paper = overlaps_in(paper, limit)
  on_screen = overlaps_in(online, limit)
  var copied = Set<Topic>(), in_doubt = Set<Topic>()
  for topic in on_paper.keys() + on_screen.keys() {
    overlaps: List<Overlap> = [on_paper.get(topic) else :nobody, on_screen.get(topic) else :nobody]
    if overlaps.has(:somebody) { continue }
    _ = if overlaps.has(:too_large) { in_doubt.add(topic) } else { copied.add(topic) }
  }

  Questionnaire(paper.with_copies_of(copied), online.with_copies_of(copied), in_doubt)
}

// Who is asked a wording more than once.
type Overlap = nobody | somebody | too_large

// Has the first topic of each wording that the form repeats. Only the form's own answers count,
// since any other would stop the interview.
fn overlaps_in(form: Form, limit: Size) -> Map<Topic, Overlap> {
  var overlaps = Map<Topic, Overlap>()
  repeats = repeats_in(form)
  if repeats.is_empty() { return overlaps }

  space = Space.of_form(form)
  var store = space.store(limit)
  worked_out = audiences.work_out(edit store, space, form)
  for topic, positions in repeats {
    size = store.size()
    overlaps[topic] = overlap_of(edit store, positions.map(position => worked_out[position]))
    store.shrink_to(size)
  }

  overlaps
}

fn repeats_in(form: Form) -> Map<Topic, List<Size>> {
  var repeats = Map<Topic, List<Size>>()
  for position, question in form.questions {
    repeats.get_or_insert(question.topic.first(), []).push(position)
  }

  repeats.filter((_, positions) => positions.size > 1)
}

fn overlap_of(edit store: Store, asked: [Audience]) -> Overlap {
  if asked.count(audience => audience != Group.nobody) <= 1 { return :nobody }

  // After work that's too large, two of the rest can still show that somebody is asked twice.
  var earlier: Group = :nobody, is_complete = true
  for audience in asked {
    group = audience else {
      is_complete = false
      continue
    }

    twice = store.attempt(task => task.both(earlier, group))
    if twice is some(people) and people != :nobody { return :somebody }
    joined = store.attempt(task => task.either(earlier, group))
    if twice is none or joined is none { is_complete = false }
    earlier = joined else group
  }

  if is_complete { :nobody } else { :too_large }
}
