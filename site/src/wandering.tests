import ./front { Front }

test "however many mistakes there are, a draft gets up once they've stood still for 20 seconds" {
  var haunt = Haunt {}
  (one, other) = (Front(1).floor, Front(2).floor)
  for second in 1..=21 {
    haunt.follow(one, F64(second))
    expect haunt.draft(F64(second)) is none
  }

  expect haunt.draft(22.0) is not none
  haunt.follow(other, 22.0)
  expect haunt.draft(22.0) is none
}
