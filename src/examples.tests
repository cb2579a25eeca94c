import ./forms { Span }
import ./interviews { Ending }
import ./testing/stages { paired }

fn census() -> Questionnaire {
  paired(
    """
      question 1: Rooms
        number 1 to 9
      question 2: Age
        number 0 to 120
        skip to end if 2 < 15
      question 3: Work
        ( ) Yes
        ( ) No
      """,
    """
      question rooms: Rooms
        number 1 to 5
      question age: Age
        number 0 to 120
      question work: Work
        show if age > 15
        ( ) Yes
        ( ) No
      """,
  )
}

fn topic(position: Size) -> Topic { census().questions(:paper)[position].topic }

fn example(difference: Difference, rooms: Int, age: Int) -> Example? {
  answers: List<Answer> = [:number(rooms), :number(age), :one_choice("yes")]
  Example.of(census(), difference, Map.of_pairs(List.filled_by(3, at => (topic(at), answers[at]))))
}

test "an example keeps just the answers that decide its routes" {
  found = example(:skipped(:paper, topic(2)), rooms: 1, age: 15) else panic("15 differs")
  expect found.answers.keys() == [topic(1)]
  routes = found.routes(census(), :skipped(:paper, topic(2)))
  expect routes.paper.ending == :reaches(2) and routes.online.ending == :finishes
}

test "somebody who doesn't show that a question is skipped is no example of it" {
  expect example(:skipped(:paper, topic(2)), rooms: 1, age: each(14, 16)) is none
  expect example(:skipped(:online, topic(2)), rooms: 1, age: 15) is none
  expect example(:skipped(:paper, topic(2)), rooms: 6, age: 15) is none
}

test "an example of a missing answer has to give that answer" {
  many_rooms: Difference = :missing_answer(:paper, topic(0), :within(Span { low: 6, high: 9 }))
  found = example(many_rooms, rooms: 6, age: 30) else panic("only paper offers 6")
  expect found.routes(census(), many_rooms).online.ending == Ending.stuck_at(0)
  expect example(many_rooms, rooms: each(5, 10), age: 30) is none
}

test "a question that both versions have isn't missing" {
  expect example(:missing_question(:paper, topic(2)), rooms: 1, age: 15) is none
}
