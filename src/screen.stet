// Writes notices out. A write that's held up only makes its own task wait, so that what's typed
// meanwhile is still read on time.
import exec
import io
import net
import printf
import tasks
import zone { Zone }
import ./desk { Notice }

pub type Screen { local: Zone, errors: net.ConnId? }

pub fn Screen.open(local: Zone) -> Screen {
  Screen { local, errors: if Exec.standard_stream(:error) is :ok(id) { id } else { none } }
}

pub fn Screen.write(self, notice: Notice) {
  match notice {
    :news(line) => print("{@local.format("%H:%M:%S", Clock.now())} {line}\n")
    :page(text) => print(text)
    :refusal(message) => @print_error("? {printf.replace_control_chars(message)}")
  }
}

// A signal mustn't cut an announcement or the summary short.
fn print(text: Str) { tasks.uncanceled(forever, () => io.write_stdout(text)) }

// `io.print_error` blocks every task, so it's only for when standard error couldn't be opened.
fn Screen.print_error(self, line: Str) {
  errors = @errors else return io.print_error(line)
  _ = tasks.uncanceled(forever, () => Net.write(errors, "{line}\n"))
}
