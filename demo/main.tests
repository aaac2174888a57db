import system { FakeLog, FakeStdout }

test "the demo finds the forgotten carry" {
  var stdout = FakeStdout.new()
  code = with Console = edit stdout, Log = FakeLog.new() { main() }
  expect code == 0
  expect stdout.out.utf8_lossy() == """
    1. 13 volumes at £0 7s 6d: £4 17s 6d
    2. 2 reams 7 quires 12 sheets at £0 17s 0d a ream: £2 0s 4d
    3. An atlas at three and a half guineas: £3 13s 6d
    4. Total: £10 10s 4d

    Entry 2 is rounded: it should be £2 0s 4d and 1/2 of 1d, and it lowered the balance by 1/2 of 1d.
    Entry 4 is wrong under s: it should be £10 11s 4d owed, and it lowered the balance by £0 1s 0d.
    The written balance is £10 10s 4d owed.
    The true balance is £10 11s 4d and 1/2 of 1d owed.
    The invoice doesn't pass.

               £   s   d
               4  17   6
               2   0   4
               3  13   6
    carried    1   1
    comes to  10  31  16
    total     10  11   4

    Three partners owe £3 10s 5d each, with £0 0s 1d over.

    """
}
