import ../rules/progress { Progress, Sculpture }

test "he apologizes to the first butterfly, and not to the second" {
  var journey = Journey(Progress { garden: 1 })
  journey.progress.record(Sculpture { garden: 0, id: 0, age: 0 })
  journey.progress.record(Sculpture { garden: 1, id: 0, age: 0 })
  expect remark_on(:petrified(:thing(0)), journey) == "Do forgive me, madam."
  journey.progress.record(Sculpture { garden: 1, id: 2, age: 0 })
  expect remark_on(:petrified(:thing(2)), journey) is none
}
