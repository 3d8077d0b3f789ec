import ./ant_screen { overview }
import ./belief { Belief }
import ./samples { at, counted, turn }

test "a landmark is only believed when the player trusts it" {
  (start, game) = counted([turn(:west, 3, :move(:cactus, :east, 3))])
  expect start.belief.position == at(-6, 0)
  expect overview(start, game.journal)
    .has("You see the cactus (1E away)! Unless it has moved, you're at 9W.")

  var count = copy start
  expect trust(edit count, :rock, game.journal) fails :not_in_sight(:rock)
  trust(edit count, :cactus, game.journal)
  expect count.belief == Belief { position: at(-9, 0), stride: :stilts }
  count.assume(:normal, game.journal)
  expect count == start
}

test "a moved landmark is refused for being out of sight, then for a smell, then as moved" {
  turns = [turn(:west, 1, :move(:cactus, :east, 4)), turn(:west, 1), turn(:south, 3)]
  (runs, refusal) = each(
    (1, Refusal.ruled_out(Smell { thing: :nest, certain: at(-2, 0) })),
    (2, Refusal.moved(:cactus)),
    (3, Refusal.not_in_sight(:cactus)),
  )
  (start, game) = counted(turns[..runs])
  var count = copy start
  expect count.calls_moved(:cactus)
  expect trust(edit count, :cactus, game.journal) fails refusal
  expect count == start
}
