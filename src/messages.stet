// What the program says on standard error, which begins with its name.
import io

pub const program: Literal = "meterbooks"

// A wrong option exits with 2 instead, and a score that fails a limit with 3.
const failure_code = 1

pub fn log(message: LogLine) { Log.line("{program}: {message}") }

// Says why a command can't go on, and returns its exit code.
pub fn give_up(reason: LogLine) -> u8 { io.report(failure_code, "{program}: {reason}") }

// The same, for a reason that begins with a file's name. That's passed apart, since even a plain
// name is put in quotes if it begins a LogLine.
pub fn give_up_at(file: Str, problem: LogLine) -> u8 {
  io.report(failure_code, "{program}: {file} {problem}")
}
