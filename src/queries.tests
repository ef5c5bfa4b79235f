test "the searches get looser" {
  expect plan(fields.parse("Ames J. Salt in men. Sleep 2001;12:45. doi:10.1/x")) == [
    Query { doi: "10.1/x" },
    Query { title: "Salt in men", author: "Ames", year: 2001 },
    Query { title: "Salt in men", author: "Ames" },
    Query { title: "Salt in men" },
    Query { author: "Ames", volume: "12", page: "45" },
    Query { author: "Ames", year: 2001 },
    Query { author: "Ames" },
    Query { text: "Ames J. Salt in men. Sleep" },
  ]
}

test "no search is empty or made twice" {
  expect plan(fields.parse("salt in men"))
    == [Query { title: "salt in men" }, Query { text: "salt in men" }]
  expect plan(fields.parse("")).is_empty()
}
