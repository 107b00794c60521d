import system { FakeLog, FakeStdout }

test "the demo labels the clear messages, and declines the others" {
  var stdout = FakeStdout.new()
  code = with Console = edit stdout, Log = FakeLog.new() { main() }
  expect code == 0
  expect stdout.out.utf8_lossy().lines() == [
    "rule         accuracy   weight coverage conflict decisive",
    "says prize       0.87     2771        4        0        0",
    "says free        0.63      739        4        2        0",
    "has a link       0.87     2781        4        0        0",
    "shouts           0.70     1190        5        2        0",
    "asks             0.88     2943        5        2        0",
    "length           0.92     3509       14        4        3",
    "",
    "Collect a free prize at www.lucky.example  spam, by 9061",
    "Dinner tonight?                            ham, by 6452",
    "Try www.maps.example                       too close, at 728",
    "The train is running late again            no votes",
  ]
}
