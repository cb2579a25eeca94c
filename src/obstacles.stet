// What can stop somebody on the way to a difference, and who gets past it.
import ./audiences { known }
import ./diagrams { Group, Store }
import ./interviews { Respondent }
import ./meaning_of_same { is_possible }
import ./surveys { Survey }
import ./versions { Both, Version }

// Those who are in both groups are stuck. At a question, it's the people who are asked it that are
// at risk.
pub type Obstacle { at_risk: Group?, not_offered: Group? }

// Returns an obstacle for each of the version's questions before the position `end`.
pub fn before(survey: Survey, version: Version, end: Size) -> List<Obstacle> {
  survey.reaches.of(version)[..end].map(reach => {
    Obstacle { at_risk: reach.audience, not_offered: reach.not_offered }
  })
}

// Returns the other version's obstacles, but for the answers that this one takes.
pub fn offered_by_neither(
  edit store: Store,
  survey: Survey,
  version: Version,
  stops: Both<Size>,
) -> List<Obstacle> {
  claim store.preserves(old store)

  var obstacles = before(survey, version.other(), stops.of(version.other()))
  for position, edit obstacle in obstacles {
    invariant store.preserves(old store)

    if obstacle.not_offered == Group.nobody { continue }
    topic = survey.versions.questions(version.other())[position].topic
    asked = survey.asked_before(version, topic, stops.of(version))
    obstacle.not_offered = store.without(known(obstacle.not_offered), known(asked))
  }

  obstacles
}

// Returns whether each of the group has an answer that neither version offers in the copy that they
// meet.
pub fn are_all_rejected(edit store: Store, survey: Survey, group: Group) -> Bool {
  proved require survey.fits(store), store.owns(group)
  claim store.preserves(old store)
  claim if succeeds and result {
    every person: Respondent {
      if is_possible(survey.versions, person) { not survey.space.is_in(old store, group, person) }
    }
  }

  obstacles = survey.rejections.map(each => {
    Obstacle { at_risk: each.rejected, not_offered: each.not_offered }
  })

  some_unstuck(edit store, group, obstacles) == :nobody
}

// Returns some of the group's people who get past all the obstacles, or nobody if none do.
//
// Tracking both groups of every obstacle can be exponential, so this first settles for people with
// an offered answer, or else for those who aren't at risk. It only tracks the obstacles for which
// that leaves nobody.
pub fn some_unstuck(edit store: Store, group: Group, obstacles: [Obstacle]) -> Group {
  claim store.preserves(old store)
  claim if succeeds and result == :nobody and are_owned(old store, group, obstacles) {
    every point: [Int] {
      if (old store).has(group, point) { is_at_risk(old store, obstacles, point) }
    }
  }

  var possible = group
  var untracked = obstacles.filter(obstacle => obstacle.not_offered != Group.nobody)
  while possible != :nobody {
    invariant store.preserves(old store), every obstacle in untracked { obstacles.has(obstacle) }
    invariant if are_owned(old store, group, obstacles) {
      store.owns(possible) and every point: [Int] {
        if (old store).has(group, point) {
          store.has(possible, point) or is_at_risk(old store, obstacles, point)
        }
      }
    }

    var narrowed = possible, blocking: Size? = none
    for index, obstacle in reverse untracked {
      offered = store.without(narrowed, known(obstacle.not_offered))
      narrowed = if offered != :nobody {
        offered
      } else {
        store.without(narrowed, known(obstacle.at_risk))
      }

      if narrowed == :nobody {
        blocking = index
        break
      }
    }

    obstacle = untracked.remove(blocking else return narrowed)
    stuck = store.both(known(obstacle.at_risk), known(obstacle.not_offered))
    possible = store.without(possible, stuck)
  }

  :nobody
}

spec fn are_owned(store: Store, group: Group, obstacles: [Obstacle]) -> Bool {
  store.owns(group) and every obstacle in obstacles {
    if obstacle.at_risk is some(at_risk) { store.owns(at_risk) }
  }
}

spec fn is_at_risk(store: Store, obstacles: [Obstacle], point: [Int]) -> Bool {
  any obstacle in obstacles {
    obstacle.at_risk is some(at_risk) and store.has(at_risk, point)
  }
}
