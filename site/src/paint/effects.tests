import ../rules/isles { Isle }
import ../rules/slides { Loss }

test "a huge loss makes only so many splashes, and they all fade" {
  var effects = Effects()
  losses = List.filled(500, Loss { plot: 0, coins: 100 })
  effects.add(Reign(Isle.holm.island()), Events { losses })
  expect effects.running.size == 90
  effects.advance(2.0)
  expect effects.running.is_empty()
}
