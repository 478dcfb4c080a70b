import ./sites { parking }

test "lines with one reason are named together, and each other reason has its own sentence" {
  outcomes = [Outcome.driven, :blocked, :too_short, :blocked, :too_short, :blocked, :blocked]
  attempts = outcomes.map(outcome => Attempt { start: parking, outcome })
  expect explain([1, 2, 3, 4, 5, 6], attempts)
    == "Line 2 prints nothing, since it's on a stone, or too near one. "
      + "The same goes for lines 4, 6 and 7. "
      + "Line 3 prints nothing, since it's too short. The same goes for line 5."
}

expect listed(List.filled_by(10, i => i + 2)) == "lines 2, 3, 4, 5, 6, 7, 8, 9, 10 and 11"

expect listed(List.filled_by(999, i => i + 2))
  == "lines 2, 3, 4, 5, 6, 7, 8, 9, 10, 11 and 989 more"

expect Outcome.all.map(outcome => reason_for(outcome)?.label)
  == [none, "Too short", "On a stone", "No room"]
