import system { FakeLog, FakeStdout }

test "the lemons don't come back" {
  var stdout = FakeStdout.new()
  code = with Console = edit stdout, Log = FakeLog.new() { main() }
  expect code == 0
  expect stdout.out.utf8_lossy().trim_end() == """
    Ann removes the lemons while Cy is offline.
      ann has a marker for lemons and 6 eggs, with 3 in the log
      cy holds up 3: not_seen
    Weeks later, Ann evicts Cy.
      ann has a marker for lemons and 6 eggs, with 3 in the log
      bob holds up 3: unaware_of_eviction
    Bob hears of it.
      ann has 6 eggs, with 0 in the log
    Cy comes back, with lemons still on the list.
      cy was evicted, and has to rejoin from a fresh copy
    Ann sponsors Cy.
      cy has 6 eggs, with 0 in the log
    """
}
