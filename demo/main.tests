import system { FakeLog, FakeStdout }

test "two servers are upgraded while the third serves, and then the third" {
  var stdout = FakeStdout.new()
  code = with Console = edit stdout, Log = FakeLog.new() { main() }
  expect code == 0
  expect stdout.out.utf8_lossy().trim() == """
    wave 1
      schema: 1 -> 2
      cat.serving: true -> false (temporary)
      bee.serving: true -> false (temporary)
    wave 2
      cat.app: 'v1' -> 'installing' (temporary), waits for "cat installs offline"
      bee.app: 'v1' -> 'installing' (temporary), waits for "bee installs offline"
    wave 3
      cat.app: 'installing' -> 'v2', waits for its earlier change
      bee.app: 'installing' -> 'v2', waits for its earlier change
    wave 4
      cat.serving: false -> true, waits for "cat installs offline"
      bee.serving: false -> true, waits for "bee installs offline"
    wave 5
      ant.serving: true -> false (temporary), waits for "the site stays up"
    wave 6
      ant.app: 'v1' -> 'installing' (temporary), waits for "ant installs offline"
    wave 7
      ant.app: 'installing' -> 'v2', waits for its earlier change
    wave 8
      ant.serving: false -> true, waits for "ant installs offline"
    """
}
