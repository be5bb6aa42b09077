import system { FakeLog, FakeStdout }

test "each new rule changes the trip" {
  var stdout = FakeStdout.new()
  code = with Console = edit stdout, Log = FakeLog.new() { main() }
  expect code == 0
  expect stdout.out.utf8_lossy() == """
    To the station
      home > cross > station: 120 s
    With no left turn at the cross
      home > cross > mill > gardens > station: 180 s
    With the gardens closed to through traffic
      home > cross > mill > quay > market > cross > station: 250 s
    Visitors to the gardens may still drive in
      home > cross > mill > gardens: 140 s
    With a wait for mill > quay > market
      home > cross > market > quay > mill > cross > station: 250 s
    With a ban on home > cross > market > quay
      home > cross > mill > quay > market > cross > station: 295 s
      including 45 s for the swing bridge, from mill
    With no way straight over the cross from the market
      no legal route

    """
}
