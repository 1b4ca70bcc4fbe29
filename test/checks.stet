// What the scripts in this folder share. It has no `main`, and so isn't run by itself.

import bytes { Bytes }
import json { Json }

// This is the limit that README.md gives.
const tolerance = 1e-13

// Each error is relative to its statistic's natural size. Prints the worst one.
pub fn check_errors(stream: Str, errors: [(Str, F64)]) {
  var worst = 0.0
  for (statistic, error) in errors {
    if not (error.abs() <= tolerance) {
      panic("{stream}: the {statistic} has a relative error of {error}, which is over {tolerance}")
    }

    worst = max(worst, error.abs())
  }

  Console.print("{stream}: a relative error of at most {worst}")
}

pub fn check_reads_back<T: Json + Bytes<bytes.Anywhere> + Owned + Equal>(summary: T) {
  if json.try_decode<T>(json.encode(summary)) != summary
      or bytes.try_decode<T>(bytes.encode(summary)) != summary {
    panic("it should read back exactly")
  }
}

// Returns the number that the script was given, if it was run by hand with one.
pub fn given_number() -> Int? {
  [given] = Env.args() else return none
  given.to_int() else panic("give a whole number")
}
