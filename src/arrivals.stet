// Narrows the people whom a difference affects to some who really get to it, without being stuck.
// Where their routes stop depends on the copies that they meet, so each copy is tried in turn.
import ./approaches { Approach }
import ./audiences { known }
import ./diagrams { Group, Store }
import ./examples { Difference }
import ./obstacles { Obstacle, some_unstuck }
import ./surveys { Survey }
import ./versions { Both, Version }

// People whose routes show the difference by the time that they get to these positions.
pub data Arrival { people: Group, stops: Both<Size> }

// Where people have to get to, and by which routes.
pub data Goal { survey: read Survey, difference: read Difference, approach: Approach }

// Returns those who get there by the first copy that anybody does, or none if all are stuck.
pub fn Goal.first_arrival(self, edit store: Store, affected: Group) -> Arrival? {
  claim store.preserves(old store)

  versions = @survey.versions
  (version, topic) = @difference.lead()
  leads = versions.copies(version, topic)
  for index, lead in leads {
    meeting = @meeting_or_left(edit store, affected, version, leads, index)
    if meeting == :nobody { continue }

    counterparts = @difference.counterparts(versions, lead)
    is_alone = counterparts.is_empty() or @approach.is_own_route_enough(versions, @difference, lead)
    arrival = if is_alone {
      @by_own_route(edit store, meeting, lead, counterparts)
    } else {
      @by_both_routes(edit store, meeting, lead, counterparts)
    }

    if arrival is not none { return arrival }
  }

  none
}

// Returns some of the group who get to the copy at `lead`, however far they get in the other
// version.
fn Goal.by_own_route(
  self,
  edit store: Store,
  group: Group,
  lead: Size,
  counterparts: [Size],
) -> Arrival? {
  claim store.preserves(old store)

  version = @difference.lead().0
  stops = @difference.stops(lead, counterparts.last())
  var on_the_way = @obstacles_in(version, stops)
  if @approach.keeps_to_offers {
    on_the_way += obstacles.offered_by_neither(edit store, @survey, version, stops)
  }

  people = some_unstuck(edit store, group, on_the_way)
  if people == :nobody { none } else { Arrival { people, stops } }
}

// Returns some of the group who get to the copy at `lead`, and to one of its counterparts.
fn Goal.by_both_routes(
  self,
  edit store: Store,
  group: Group,
  lead: Size,
  counterparts: [Size],
) -> Arrival? {
  claim store.preserves(old store)

  other = @difference.lead().0.other()
  for index, counterpart in counterparts {
    meeting = @meeting_or_left(edit store, group, other, counterparts, index)
    if meeting == :nobody { continue }

    stops = @difference.stops(lead, counterpart)
    people = @unstuck_in_both(edit store, meeting, stops)
    if people != :nobody { return Arrival { people, stops } }
  }

  none
}

// Returns some of the group who get as far as the stops in both versions, or nobody if none do.
fn Goal.unstuck_in_both(self, edit store: Store, group: Group, stops: Both<Size>) -> Group {
  claim store.preserves(old store)

  match @difference {
    :skipped(..) | :reordered(..) => {
      some_unstuck(edit store, group, @obstacles_in(:paper, stops) + @obstacles_in(:online, stops))
    }
    :missing_question(only_in, _) => {
      there = @obstacles_in(only_in.other(), stops)
      some_unstuck(edit store, group, @obstacles_in(only_in, stops) + there)
    }
    :missing_answer(only_in, _, _) => {
      // They're meant to be stuck at the question that lacks their answer.
      lacking = stops.of(only_in.other()) - 1
      there = obstacles.before(@survey, only_in.other(), lacking)

      // If its audience is too large, it's still worth getting as far as the question.
      audience = @survey.reaches.of(only_in.other())[lacking].audience
      asked_in_both = store.both(group, audience else :everybody)
      some_unstuck(edit store, asked_in_both, @obstacles_in(only_in, stops) + there)
    }
  }
}

fn Goal.obstacles_in(self, version: Version, stops: Both<Size>) -> List<Obstacle> {
  obstacles.before(@survey, version, stops.of(version))
}

// Returns those of the group who meet one of the copies. The last also gets those who meet none.
fn Goal.meeting_or_left(
  self,
  edit store: Store,
  group: Group,
  version: Version,
  copies: [Size],
  index: Size,
) -> Group {
  claim store.preserves(old store)

  if index + 1 < copies.size {
    return store.both(group, @survey.meeting(version, copies[index]))
  }

  if index == 0 { return group }
  store.without(group, known(@survey.reaches.of(version)[copies[index - 1]].so_far))
}
