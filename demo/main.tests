import system { FakeLog, FakeStdout }

test "the demo shows an addition, a transfer and a refusal" {
  var stdout = FakeStdout.new()
  with Console = edit stdout, Log = FakeLog.new() { main() }
  expect stdout.out.utf8_lossy().trim_end() == """
    Receiving 200:
      add 170 to South
      add 30 to East
      North ends with 520 (drift 40)
      South ends with 350 (drift -10)
      East ends with 230 (drift -10)
      West ends with 100 (drift -20)
    Shipping 40:
      take 40 from North
      move 60 from North to South
      North ends with 420 (drift 36)
      South ends with 240 (drift -48)
      East ends with 200 (drift 8)
      West ends with 100 (drift 4)
    Shipping 950:
      refused, as the unlocked holdings only have 900 to withdraw
    """
}

test "the demo points out a holding that ends outside its band" {
  stock = [
    Holding { units: 30, weight: 1, tolerance: :units(10) },
    Holding { units: 10, weight: 1, tolerance: :units(0), is_locked: true },
  ]

  var stdout = FakeStdout.new()
  with Console = edit stdout, Log = FakeLog.new() { print_plan(stock, 2) }
  expect stdout.out.utf8_lossy().trim_end() == """
    Receiving 2:
      add 2 to North
      North ends with 32 (drift 11, outside its band)
      South ends with 10 (drift -11, outside its band)
    """
}
