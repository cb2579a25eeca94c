import ./forms { Span }
import ./joint_offers
import ./testing/stages { paired }

test "questions are paired by wording, and not by label or place" {
  both = paired("question 1: Name?\ntext\nquestion 2: Job?\ntext", "question 1: JOB\ntext")
  expect not both.has(:online, both.questions(:paper)[0].topic)
  expect both.position(:online, both.questions(:paper)[1].topic) == 0
}

test "questions that take different kinds of answer aren't a pair" {
  both = paired("question a: Age\nnumber 0 to 9", "question a: Age\n( ) Young")
  expect joint_offers.by_topic(both).size == 2
}

test "a respondent can have any answer that either version offers" {
  both = paired(
    "question a: A\nnumber 0 to 9\nquestion b: B\n( ) X\n( ) Y",
    "question a: A\nnumber 5 to 20\nquestion b: B\n( ) Z\n( ) y",
  )
  offers = joint_offers.by_topic(both).values()
  expect offers[0] == :number(Span { low: 0, high: 20 })
  expect offers[1].choices().values() == ["X", "Y", "Z"]
}

test "a topic that's only online keeps its place" {
  both = paired(
    "question a: A\ntext\nquestion b: B\ntext",
    "question x: X\ntext\nquestion a: A\ntext\nquestion y: Y\ntext\nquestion b: B\ntext",
  )
  expect joint_offers.by_topic(both).keys().map(topic => topic.key) == ["x", "a", "y", "b"]
}
