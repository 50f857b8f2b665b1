// The model borrows these costs, so it wouldn't notice if they stopped favoring small steps.

test "in every lower part, up or down, a smaller step costs less" {
  before: Voicing = [84, 72, 60, 48]
  (part, direction) = (each(1..4), each(-1, 1))
  costs = List.filled_by(25, distance => {
    step_cost(part, before[part], Pitch(before[part] + direction * distance))
  })

  expect costs[0] == 0
  for distance in 1..25 { expect costs[distance] > costs[distance - 1] }
}
