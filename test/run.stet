// Types into the built program, PROGRAM, on a terminal of its own, and checks what it draws.
// One customer has a single name, and the next has a name and a document of 200 words each. Then
// the first one's record is corrected, once to that long name, which is abandoned.
import exec
import io
import net
import settings
import tasks
import extra/tui

// Plays the program's output on `screen`, which is a terminal emulator, until that shows `text`.
fn wait_for(terminal: net.Conn, edit screen: tui.Pane, text: Str) {
  while not screen.frame(0).text().contains(text) {
    output = tasks.limit_waits(10s, () => terminal.next()) catch _ { none }
    _ = screen.push(output else panic("it didn't show {text}, but {screen.frame(0).text()}"))
  }
}

fn main() {
  program = settings.program("PROGRAM") else panic("PROGRAM isn't set")
  options = exec.Start {
    input: :terminal,
    output: :terminal,
    rows: 24,
    columns: 80,
    input_permit: exec.any_input(),
  }

  :started(child) = exec.start(program, options) else panic("it didn't start")
  terminal = Exec.stream(child, :input) else panic("it has no terminal")
  var screen = tui.Pane.new(80, 24, 0)
  wait_for(terminal, edit screen, "Full name")
  terminal.add("Sukarno\r\r4aaaaas".bytes)
  wait_for(terminal, edit screen, "Saved as")

  long = List.filled_by(200, index => "Zoë{"a".repeat(index % 9)}").join(" ")
  terminal.add(
    "\x1b[200~{long}\x1b[201~\r\r3aPassport\r\x1b[200~{long.upper_ascii()}\x1b[201~\r4".bytes
  )
  wait_for(terminal, edit screen, "needs a choice")
  terminal.add("aas".bytes)
  wait_for(terminal, edit screen, "Not saved")
  terminal.add("\x1b[17~\rcy\x15\x1b[200~{long}\x1b[201~\r\r4\x1b[F".bytes)
  wait_for(terminal, edit screen, "Full name: “Sukarno” →")
  terminal.add("1\x15Soekarno\r\r4aaaaaas".bytes)
  wait_for(terminal, edit screen, "+1. Ready")
  terminal.add("\x11".bytes)

  // Read to the end, since it can't end while the terminal's buffer is full.
  while tasks.limit_waits(10s, () => terminal.next()) is not none {}
  if not exec.wait_for_end(child) is :exited(0) { panic("it didn't end cleanly") }

  [correction, first] = io.list_names("data/records") else panic("there aren't just two records")
  for (file, full) in [(first, "Sukarno"), (correction, "Soekarno")] {
    if not io.read_text("data/records/{file}").contains(`"full": "` + full + `"`) {
      panic("the record lacks the name")
    }
  }
}
