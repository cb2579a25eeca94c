// Decides which repeated wordings are copies of one question: those that neither version can ask
// anybody twice. The others are paired in order.
import ./audiences { Audience, known }
import ./diagrams { Group, Store }
import ./forms { Form, Topic }
import ./pairing { Questionnaire }
import ./spaces { Space }

// Takes the forms as they were read.
pub fn pair(take paper: Form, take online: Form, limit: Size) -> Questionnaire {
  on_paper = overlaps_in(paper, limit)
  on_screen = overlaps_in(online, limit)
  var copied = Set<Topic>()
  for topic in on_paper.keys() + on_screen.keys() {
    overlaps: List<Overlap> = [on_paper.get(topic) else :nobody, on_screen.get(topic) else :nobody]
    if overlaps.all(overlap => overlap == :nobody) { _ = copied.add(topic) }
  }

  Questionnaire(paper.with_copies_of(copied), online.with_copies_of(copied))
}

// Who is asked a wording more than once.
type Overlap = nobody | somebody | too_large

// Has the first topic of each wording that the form repeats. Only the form's own answers count,
// since any other would stop the interview.
fn overlaps_in(form: Form, limit: Size) -> Map<Topic, Overlap> {
  var overlaps = Map<Topic, Overlap>()
  repeats = repeats_in(form)
  if repeats.is_empty() { return overlaps }

  space = Space.of_form(form)
  var store = space.store(limit)
  worked_out = audiences.work_out(edit store, space, form)
  for topic, positions in repeats {
    size = store.size()
    overlaps[topic] = overlap_of(edit store, positions.map(position => worked_out[position]))
    store.shrink_to(size)
  }

  overlaps
}

fn repeats_in(form: Form) -> Map<Topic, List<Size>> {
  var repeats = Map<Topic, List<Size>>()
  for position, question in form.questions {
    repeats.get_or_insert(question.topic.first(), []).push(position)
  }

  repeats.filter((_, positions) => positions.size > 1)
}

fn overlap_of(edit store: Store, asked: [Audience]) -> Overlap {
  var earlier: Group = :nobody
  for audience in asked {
    twice = store.attempt(task => task.both(earlier, known(audience))) else return :too_large
    if twice != :nobody { return :somebody }
    earlier = store.attempt(task => task.either(earlier, known(audience))) else return :too_large
  }

  :nobody
}
