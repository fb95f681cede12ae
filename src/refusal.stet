// Why the grid refuses a study, in the organizer's words.
import system

// The count includes combinations whose grant is above their cap. That of the four longest lists
// doesn't fit in an Int.
pub data TooLarge { combinations: i128, limit: Int, has_one_offs: Bool }

pub TooLarge is Shown {
  fn text(self) -> LogLine {
    count = system.unquoted_line(@combinations.text().with_commas())
    limit = system.unquoted_line(@limit.with_commas())
    lists: LogLine = if @has_one_offs {
      "one-offs, grants, dues and caps"
    } else {
      "grants, dues and caps"
    }

    "the {lists} make {count} combinations, and the limit is {limit}"
  }
}

pub data NotRunning {}

pub NotRunning is Shown {
  fn text(self) -> LogLine {
    "--top-ups and --levies need a running circle, whose kinds have balances"
  }
}
