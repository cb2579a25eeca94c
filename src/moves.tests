import ./testing/stages { paired }

test "the order is the same once a question that has moved is left out" {
  versions = paired(
    "question a: A\ntext\nquestion b: B\ntext\nquestion c: C\ntext\nquestion x: X\ntext",
    "question b: B\ntext\nquestion c: C\ntext\nquestion a: A\ntext",
  )
  left_out = versions.questions(:paper)[each(0..4)].topic
  expect is_in_order_without(versions, Set.of([left_out])) == (left_out.key == "a")
}
