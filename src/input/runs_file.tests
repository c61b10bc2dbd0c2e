import ./bad_line { BadLine, Problem }
import ./helpers { runs_refusal }

test "an empty run goes one way, and one for an unknown stop is left out" {
  runs = read_empty_runs("from,to,minutes\nY,X,12\nX,Z,4\nZ,Y,9\n", ["X", "Y"])
  expect runs.applied.size == 1 and runs.applied.get((1, 0)) == 12
  expect runs.ignored == IgnoredRuns { count: 2, stops: ["Z"] }
}

test "a bad empty run is refused with its line" {
  (row, problem) = each(
    ("X,Y,5", Problem.repeated_run),
    ("Y,X,-1", Problem.not_minutes),
    ("Y,X,2.5", Problem.not_minutes),
    ("Y,X,4294967296", Problem.not_minutes),
    ("Y,X,99999999999999999999", Problem.not_minutes),
    ("Y,X,", Problem.blank("minutes")),
  )

  text = "from,to,minutes\nX,Y,5\n{row}\n"
  expect runs_refusal(text, ["X", "Y"]) == BadLine { line: 3, problem }
}

test "spellings that only the empty runs have are ignored and listed, whatever their capitals" {
  runs = read_empty_runs("from,to,minutes\nmill,MILL,5\n", ["Mill"])
  expect runs.applied.is_empty()
  expect runs.ignored == IgnoredRuns { count: 1, stops: ["mill", "MILL"] }
}
