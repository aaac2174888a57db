import system { FakeLog, FakeStdout }

test "the demo finds the forgotten carry" {
  var stdout = FakeStdout.new()
  code = with Console = edit stdout, Log = FakeLog.new() { main() }
  expect code == 0
  expect stdout.out.utf8_lossy() == """
    13 volumes at £0 7s 6d: £4 17s 6d
    2 reams 7 quires 12 sheets at £0 17s 0d a ream: £2 0s 4d, and 1/2d over
    An atlas at three and a half guineas: £3 13s 6d

               £   s   d
               4  17   6
               2   0   4
               3  13   6
    carried    1   1
    comes to  10  31  16
    total     10  11   4

    The clerk wrote £10 10s 4d, which is £0 1s 0d too little, and first wrong under s.
    Three partners owe £3 10s 5d each, with £0 0s 1d over.

    """
}
