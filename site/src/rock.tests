import ./front { Front }

test "layers keep their numbers when the highest are let go" {
  var front = Front(1)
  first = Layer.of(front)
  front.tick()
  second = Layer.of(front)

  var rock = Rock(first)
  for number in 1..=904 {
    rock.lay(if number == 7 { copy second } else { copy first })
  }

  expect (rock.highest, rock.deepest()) == (5, 904)
  expect rock.layer(7) == second and rock.layer(6) == first and rock.layer(8) == first
}
