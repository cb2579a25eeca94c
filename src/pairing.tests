import ./joint_offers
import ./testing/stages { paired }

test "questions are paired by wording, and not by label or place" {
  both = paired("question 1: Name?\ntext\nquestion 2: Job?\ntext", "question 1: JOB\ntext")
  expect not both.has(:online, both.questions(:paper)[0].topic)
  expect both.position(:online, both.questions(:paper)[1].topic) == 0
}

test "questions that take different kinds of answer aren't a pair" {
  both = paired("question a: Age\nnumber 0 to 9", "question a: Age\n( ) Young")
  expect joint_offers.by_topic(both).size == 2
}
