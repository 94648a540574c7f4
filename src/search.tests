import ../share/stages { Stage }

test "each word has to be in one of the texts, whatever its case and accents" {
  texts: [Str] = ["Maße und Größe", "Köhler"]
  expect Search(each("", " ", "GRÖSSE kohl", "masse")).matches(texts)
  expect not Search("größe pitch").matches(texts)
}

test "a pasted paragraph is found, wherever the search is cut" {
  paragraph = "x".repeat(each(0..8)) + " Größe".repeat(500)
  expect Search(paragraph).matches([paragraph])
  expect not Search(paragraph).matches(["Pitch?"])
}

test "500 skills and every stage can be checked at once, and every column sorted by" {
  var query = Query { sort: "-title,-skill,-asked,-stage,-deadline" }
  for number in 0..500 {
    query = query.with_filter("skill", number.zero_pad(32), true)
  }

  for stage in Stage.all { query = query.with_filter("stage", stage.name, true) }
  expect checked(query, "skill").size == 500 and checked(query, "stage").size == Stage.all.size
  expect order(query, "deadline") == Sort { field: "title", is_descending: true }
}
