import ./testing/stages { paired }

test "a respondent can have any answer that either version offers" {
  both = paired(
    "question a: A\nnumber 0 to 9\nquestion b: B\n( ) X\n( ) Y",
    "question a: A\nnumber 5 to 20\nquestion b: B\n( ) Z\n( ) y",
  )
  offers = by_topic(both).values()
  expect offers[0] == :number(Span { low: 0, high: 20 })
  expect offers[1].choices().values() == ["X", "Y", "Z"]
}

test "a topic that's only online keeps its place" {
  both = paired(
    "question a: A\ntext\nquestion b: B\ntext",
    "question x: X\ntext\nquestion a: A\ntext\nquestion y: Y\ntext\nquestion b: B\ntext",
  )
  expect by_topic(both).keys().map(topic => topic.key) == ["x", "a", "y", "b"]
}
