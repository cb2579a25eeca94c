# The paper form routes people with skips.
question Q1: What is your name?
  text

question Q2: How old are you?
  number 0 to 120
  skip to Q7 if Q2 < 15

question Q3: What is your marital status?
  ( ) Never married
  ( ) Married
  ( ) Divorced
  ( ) Widowed

question Q4: Did you work last week?
  ( ) Yes
  ( ) No
  skip to Q6 if Q4 is "No"

question Q5: How did you get to work?
  [ ] Car
  [ ] Bus
  [ ] Walked
  skip to Q7

question Q6: Are you looking for work?
  ( ) Yes
  ( ) No

question Q7: How is your health?
  ( ) Good
  ( ) Fair
  ( ) Poor
