import ../rules/progress { Progress, Sculpture }

test "he apologizes to the first butterfly, and not to the second" {
  var walk = Journey(Progress { garden: 1 })
  walk.progress.record(Sculpture { garden: 0, id: 0, age: 0 })
  walk.progress.record(Sculpture { garden: 1, id: 0, age: 0 })
  expect remark_on(:petrified(:thing(0)), walk) == "Do forgive me, madam."
  walk.progress.record(Sculpture { garden: 1, id: 2, age: 0 })
  expect remark_on(:petrified(:thing(2)), walk) is none
}
