// Questions and conditions that the tests build their forms from.

pub const age_question = "question age: How old are you?\n  number 0 to 120\n"

// All of a question but its label.
pub const worked = "Did you work last week?\n( ) Yes\n( ) No\n"

pub fn text_question(label: Str, condition: Str = "") -> Text {
  "question {label}: {label}\ntext\n"
    + if condition.is_empty() { "" } else { "show if {condition}\n" }
}

// Passes that many answers to the question, from the one given on, and none that are neighbors.
pub fn every_other(label: Str, count: Int, from: Int = 0) -> Text {
  List.filled_by(count, n => "{label} = {from + 2 * n}").join(" or ")
}

// A condition that's too large for a limit of 20.
pub const odd_ages = every_other("age", 30, from: 1)

// A question with twelve choices to mark.
pub fn marks(label: Str = "t") -> Text {
  "question {label}: {label}\n" + List.filled_by(12, n => "[ ] {n}\n").join("")
}

// One of the four marks from `first` on has its partner among the last four. The conditions for 0
// and 4 are each small enough for a limit of 150, but who meets both of them is too large.
pub fn has_pair(first: Int, label: Str = "t") -> Text {
  List.filled_by(4, n => "{label} has \"{first + n}\" and {label} has \"{8 + n}\"").join(" or ")
}

// A question that takes one of these words.
pub fn one_of(choices: Str, label: Str = "q") -> Text {
  "question {label}: Q\n" + choices.words().map(choice => "( ) {choice}\n").join("")
}

// Nobody is asked both, but that's too large to work out at a limit of 20.
pub fn perhaps_copies(first: Str, second: Str, first_is_for_adults: Bool = false) -> Text {
  (child, adult) = ("show if age < 15\n", "show if age >= 15\n")
  "{age_question}{one_of(first, "x")}{if first_is_for_adults { adult } else { child }}"
    + "{one_of(second, "y")}{if first_is_for_adults { child } else { adult }}"
    + "{one_of("A", "z")}show if ({odd_ages}) and age > 200"
}
