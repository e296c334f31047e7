import ./front { Front }

type Shown = Int where 0 <= it <= 1700

// Layers 0 to 800 are old. What's in them doesn't matter here.
fn deep_rock(layer: Layer) -> Rock {
  var rock = Rock(copy layer)
  for _ in 0..1700 { rock.lay(copy layer) }
  rock
}

// Does what the page does until nothing more is wanted, and returns the stretches that it made.
fn visit(edit recalled: Recalled, shown: Int, rock: Rock) -> List<Stretch> {
  var made = List<Stretch>()
  recalled.keep_only_near(shown, rock)
  while recalled.most_wanted(shown, rock) is some(wanted) {
    gap = recalled.gap_round(wanted, shown, rock)
    layers = List.filled_by(gap.deepest - gap.highest + 1, k => Layer {
      ..rock.layer(1700),
      time: F64(gap.highest + k) / 5.0,
    })

    recalled.keep(gap.highest, layers)
    made.push(gap)
  }

  made
}

test "wherever the viewer goes, the tallest cliff is soon ready, and few layers are kept" (
  visits: [Shown; 6],
) {
  rock = deep_rock(Layer.of(Front(1)))
  var recalled = Recalled()
  for shown in visits {
    made = visit(edit recalled, shown, rock)
    expect made.size <= 3 and made.all(stretch => stretch.highest / 250 == stretch.deepest / 250)
    cliff = Stretch { highest: max(shown - 170, 0), deepest: shown }
    expect recalled.ready_part(cliff, rock) == cliff
    expect recalled.layers.size <= 220
  }
}

test "the layer on show is made first, and none that's already there is made again" {
  rock = deep_rock(Layer.of(Front(1)))
  var recalled = Recalled()
  expect visit(edit recalled, 995, rock) == []
  expect recalled.ready_part(Stretch { highest: 700, deepest: 850 }, rock)
    == Stretch { highest: 801, deepest: 850 }
  expect not recalled.ready_part(Stretch { highest: 150, deepest: 300 }, rock).has(150)

  expect visit(edit recalled, 300, rock)
    == [Stretch { highest: 250, deepest: 325 }, Stretch { highest: 106, deepest: 249 }]
  expect recalled.ready_part(Stretch { highest: 200, deepest: 350 }, rock)
    == Stretch { highest: 200, deepest: 325 }
  expect visit(edit recalled, 275, rock) == [Stretch { highest: 81, deepest: 105 }]
  expect visit(edit recalled, 0, rock) == [Stretch { highest: 0, deepest: 25 }]

  recalled.keep_only_near(0, Rock(Layer.of(Front(2))))
  expect recalled.layers.is_empty()
}
