import system { FakeLog, FakeStdout }

test "the demo prints its order and refunds" {
  var stdout = FakeStdout.new()
  code = with Console = edit stdout, Log = FakeLog.new() { main() }
  expect code == 0
  expect stdout.out.utf8_lossy() == """
                             Net    Duty     VAT   Gross
    3 bottles, 10% off     14.46    8.01    4.50   26.97
    6 glasses              12.42    0.00    2.52   14.94
    Order                  26.88    8.01    7.02   41.91
    Rounded on total       26.91    8.01    6.99   41.91
    Difference             -0.03    0.00    0.03    0.00
    1 bottle returned      -4.82   -2.67   -1.50   -8.99
    Goodwill refund        -2.68   -1.49   -0.83   -5.00
    2 bottles returned     -6.96   -3.85   -2.17  -12.98
    Left of the bottles     0.00    0.00    0.00    0.00

    """
}
