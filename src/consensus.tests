import /tests/rig { turn, z_axis }

fn guess_with(reach: F64, witness: Int?, left_out: Int) -> Guess {
  Guess { mount: turn(z_axis, 0.0), witness, reach, left_out, near_count: 12 }
}

test "guesses are taken by reach, then by witness, and then by how many pairs they leave out" {
  history = History { tried_pairs: Set.of([7]) }
  best_first: List<Guess> = [
    guess_with(1.0, 3, 4),
    guess_with(1.0, 4, 5),
    guess_with(1.0, 7, 2),
    guess_with(1.0, none, 1),
    guess_with(1.5, 5, 0),
  ]

  var guesses = best_first.reversed()
  for guess in best_first { expect history.take_best_guess(edit guesses) == guess }
  expect history.take_best_guess(edit guesses) is none
}
