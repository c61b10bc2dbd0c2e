// Why a line of either file is refused.
import csv

pub type Problem =
  | not_csv(csv.ErrorKind)
  | line_break
  | no_column(Text)
  | blank(Text)
  | not_a_time(Text)
  | not_minutes
  | takes_no_time
  | repeated_trip(Text)
  | lookalike(Text)
  | ditto(Text)
  | two_spellings(first: Text, second: Text)
  | repeated_run

pub data BadLine { line: Size, problem: Problem }

BadLine is Shown {
  fn text(self) -> LogLine {
    reason: LogLine = match @problem {
      :not_csv(kind) => "{kind.message()}"
      :line_break => "a cell can't have a line break: remove it, or any stray quote"
      :no_column(column) => "there's no column named {column}"
      :blank(column) => "{column} is blank"
      :not_a_time(column) => "{column} isn't a time such as 06:30 or 25:10"
      :not_minutes => "minutes isn't a whole number from 0 to 4294967295"
      :takes_no_time => "a trip has to arrive after it departs (write 00:10 at night as 24:10)"
      :repeated_trip(id) => "trip {id} is listed twice"
      :lookalike(column) =>
        "the name under {column} looks like an earlier one, but its characters differ"
      :ditto(column) => "under {column}, write the stop's name instead of a ditto mark"
      :two_spellings(first, second) =>
        "the stops {first} and {second} read alike but for their capitals"
      :repeated_run => "this pair of stops is listed twice"
    }

    "line {@line}: {reason}"
  }
}
