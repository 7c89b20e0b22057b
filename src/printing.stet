// Writes to standard output and standard error.
import io
import system
import unix { Stderr }
import ./failures { Failure }
import ./report { Sheet }

pub fn print_report(text: Text) {
  claim before io.write_stdout(output) { output == text.bytes }
  claim io.write_stdout.calls.size == 1
  claim if io.write_stdout returned _ { succeeds } else { fails Failure.unwritable }

  io.write_stdout(text) catch _ { fail Failure.unwritable }
}

pub fn print_sheet(sheet: Sheet) {
  // No chunk is skipped over, and none is lost without a failure.
  claim before io.write_stdout(_) { io.write_stdout never failed }
  claim if io.write_stdout never failed { succeeds } else { fails Failure.unwritable }

  report.render_sheet(sheet, chunk => io.write_stdout(chunk)) catch _ { fail Failure.unwritable }
}

// A file's name is printed as it was given, even if it isn't UTF-8, so this can't be
// `io.print_error`. Only its line breaks are escaped, since a failure has to be one line.
pub fn print_error(message: Str) {
  claim Stderr.write.calls.size == 1

  line = message.replace("\n", `\n`).replace("\r", `\r`) + "\n"
  _ = Stderr.write(system.raw_name_bytes(line))  // There's nowhere left to report a failure.
}
