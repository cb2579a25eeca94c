// The ways to look for an example, and when each is tried.
//
// A difference is best shown by somebody who gets to its place in both versions. If there's nobody,
// or that's too large, what's missing can be shown by somebody who gets there in the version that
// has it. Last come *gaps*, which are numbers that all the other version's copies lack, though some
// lack more. Who shows just the gap depends on their route through that version too.
import ./examples { Difference }
import ./outcomes { Outcome }
import ./questionnaires { Questionnaire }

// Somebody who is chosen for one route may give an answer on the other that neither version offers
// them. An approach that `keeps_to_offers` leaves such people out, and the rest change those
// answers afterward. One that `can_miss` may then find that they no longer show the difference.
pub table Approach | keeps_to_offers: Bool | can_miss: Bool {
  both_routes      | false                 | false
  own_route        | false                 | false
  quick_gap        | false                 | true
  careful_gap      | true                  | false
}

// Returns what to try once this approach has come to this outcome, or none if that's final.
pub fn Approach.next(
  self,
  versions: Questionnaire,
  difference: Difference,
  outcome: Outcome,
) -> Approach? {
  if outcome is :shown(_) | :affects_nobody { return none }

  match self {
    :both_routes if difference is :missing_question(..) | :missing_answer(..) => :own_route
    :own_route if may_be_gap(versions, difference) => :quick_gap
    :quick_gap if outcome is :undecided => :careful_gap
    else => none
  }
}

fn may_be_gap(versions: Questionnaire, difference: Difference) -> Bool {
  difference is :missing_answer(_, topic, :within(_)) and versions.has_copies(topic)
}

// Returns whether it's enough that somebody gets to the copy at `lead`, in the version that has it.
pub fn Approach.is_own_route_enough(
  self,
  versions: Questionnaire,
  difference: Difference,
  lead: Size,
) -> Bool {
  if self == :both_routes { return false }

  :missing_answer(only_in, topic, answers) = difference else return true
  versions.always_offers_alone(only_in, lead, topic, answers)
    or self != :own_route and versions.is_gap(only_in, lead, topic, answers)
}
