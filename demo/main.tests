import system { FakeLog, FakeStdout }

test "the demo types, scrolls and hides" {
  var stdout = FakeStdout.new()
  code = with Console = edit stdout, Log = FakeLog.new() { main() }
  expect code == 0
  expect stdout.out.utf8_lossy() == """
    Typed "p"
      990  pizza dough
      950  pancakes
      820  pasta bake
    Typed "pan"
      950  pancakes
      420  pancakes without eggs
      380  paneer tikka
    Scrolled down
      380  panna cotta
      150  panettone
    Hid "pancakes"
      420  pancakes without eggs
      380  paneer tikka
      380  panna cotta

    """
}
