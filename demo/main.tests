import system { FakeLog, FakeStdout }

test "the circle is broken, and everyone gets across" {
  var stdout = FakeStdout.new()
  code = with Console = edit stdout, Log = FakeLog.new() { main() }
  expect code == 0
  expect stdout.out.utf8_lossy() == """
    No rule settles eastbound and right turn for picker/picker, emergency/emergency
    At 0s:
      circle: Ada, Di, Cy, Bo, won by Ada
      Ada goes
      Bo waits for Ada (rule 4)
      Cy waits for Bo (rule 3)
      Di waits for Ada (who won a circle, despite rule 1) and Cy (rule 2)
    At 1s:
      Bo waits for Ada (under way)
      Cy waits for Bo (rule 3)
      Di waits for Cy (rule 2) and Ada (under way)
    At 2s:
      Bo goes
      Medic goes
      Cy waits for Bo (rule 3)
      Di waits for Cy (rule 2) and Medic (rule 0)
    At 3s:
      Cy waits for Bo (under way)
      Di waits for Cy (rule 2) and Medic (under way)
    At 4s:
      Cy goes
      Di waits for Cy (rule 2)
    At 5s:
      Di waits for Cy (under way)
    At 6s:
      Di goes

    """
}
