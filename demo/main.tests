import system { FakeLog, FakeStdout }

test "the demo labels the clear messages, and declines the others" {
  var stdout = FakeStdout.new()
  code = with Console = edit stdout, Log = FakeLog.new() { main() }
  expect code == 0
  expect stdout.out.utf8_lossy().lines() == [
    "rule         accuracy   weight coverage conflict decisive",
    "says prize       0.87     2922        4        0        0",
    "says free        0.63      843        4        2        0",
    "has a link       0.87     2931        4        0        0",
    "shouts           0.69     1312        5        2        0",
    "asks             0.89     2803        5        2        0",
    "length           0.92     3583       14        4        3",
    "",
    "Collect a free prize at www.lucky.example  spam, by 9186",
    "Dinner tonight?                            ham, by 6636",
    "Try www.maps.example                       too close, at 902",
    "The train is running late again            no votes",
  ]
}
