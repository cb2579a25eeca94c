1. Paper asks, but online skips, "What is your marital status?" (paper Q3, online marital)
   Paper asks it if Q2 >= 15
   Online asks it if age >= 16
   Example respondent:
     "How old are you?" (paper Q2, online age): 15
   Paper path:  Q1 > Q2 > [Q3]
   Online path: name > age > work

2. Only paper offers "Widowed" for "What is your marital status?" (paper Q3, online marital)
   Example respondent:
     "How old are you?" (paper Q2, online age): 16
     "What is your marital status?" (paper Q3, online marital): "Widowed"
   Paper path:  Q1 > Q2 > [Q3] > Q4
   Online path: name > age > [marital] (answer not offered)

3. Online asks, but paper skips, "Are you looking for work?" (paper Q6, online looking)
   Paper asks it if Q2 >= 15 and Q4 is "No"
   Online asks it if age <= 14
                  or age >= 15 and work is "No"
   Example respondent:
     "How old are you?" (paper Q2, online age): 14
   Paper path:  Q1 > Q2 > Q7
   Online path: name > age > [looking]

Different: 3 differences found.
