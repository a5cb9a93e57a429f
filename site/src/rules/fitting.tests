import ./samples { fox_hat, game_with }
import ./season { Day }

test "a misfit is tried on by the nearest in size of those who still have no hat" {
  (size, customer, complaint) = each(
    (4, 2, "Who put the lights out? I take a size 2."),
    (3, 2, "It slips over my eyes. I take a size 2."),
    (6, 0, "It pinches. I take a size 7."),
    (5, 0, "Is this an egg cozy? I take a size 7."),
  )

  var game = game_with([fox_hat], [Day { visitors: [:giant, :fox, :doll] }])
  game.play(:rent(0, 1))
  hat = Hat { size, wool: :merino }
  expect try_on(hat, game.queue) == Fitting { customer, hat, complaint }
}
