test "a market bird that shows many genes still fits on one line" {
  expect lots(Game.new(2828134149)).lines().all(line => line.size <= 80)
}
