import ./front { Front }

test "however many mistakes there are, a draft gets up once they've stood still for 20 seconds" {
  var draft = Draft {}
  (one, other) = (Front(1).floor, Front(2).floor)
  for second in 1..=21 {
    draft.follow(one, F64(second))
    expect draft.pull(F64(second)) is none
  }

  expect draft.pull(22.0) is not none
  draft.follow(other, 22.0)
  expect draft.pull(22.0) is none
}
