// Reads the arguments, to find which command is asked for.
import system { Setting }
import ./amounts { DoughWeight }
import ./failures { Failure }
import ./reading { path_of }

pub data ScaleArguments { dough_weight: DoughWeight, file: Path? }
pub data DayArguments { orders_file: Setting, formula_files: List<Setting> }
pub type Command = scale(ScaleArguments) | day(DayArguments)

// This doesn't use std/cli, since the spec has no options and any later argument names a file.
pub fn read_arguments() -> Command {
  words = Env.args()
  if words.size >= 3 and words[0] == "day" {
    return :day(DayArguments { orders_file: words[1], formula_files: words[2..] })
  }

  if not (1 <= words.size <= 2) { fail Failure.usage }

  dough_weight = amounts.read_dough_weight(words[0]) else fail Failure.usage
  file: Path? = if words.size == 2 { path_of(words[1]) } else { none }
  :scale(ScaleArguments { dough_weight, file })
}
