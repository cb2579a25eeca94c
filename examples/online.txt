# The online form has a display condition on each question.
question name: What is your name?
  text

question age: How old are you?
  number 0 to 120

question marital: What is your marital status?
  show if age > 15
  ( ) Never married
  ( ) Married
  ( ) Divorced

question work: Did you work last week?
  show if not age <= 14
  ( ) Yes
  ( ) No

question travel: How did you get to work?
  show if work is "Yes"
  [ ] Car
  [ ] Bus
  [ ] Walked

question looking: Are you looking for work?
  show if work is not "Yes"
  ( ) Yes
  ( ) No

question health: How is your health?
  ( ) Good
  ( ) Fair
  ( ) Poor
