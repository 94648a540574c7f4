expect [0, 1, 2, 60, 61, 364, 365, 729, 730, 3653].map(days => countdown(days)) == [
  "today", "tomorrow", "in 2 days", "in 60 days", "in 2 months", "in 11 months", "in 12 months",
  "in 23 months", "in 2 years", "in 10 years",
]
