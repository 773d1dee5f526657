// These tests run the real main on a simulated machine.
import extra/tui
import server/scenarios { CommandResult, HostProcess, becomes_true, run_command, start_command }

const example: Str = embed "../examples/opsin.gb"
const quit = "\x11"

fn with_machine(scene: fn()) {
  scenarios.run(main, autostart: false, files: [("opsin.gb", example), ("list.txt", "milk")], scene)
}

fn screen(process: HostProcess) -> Text {
  var pane = tui.Pane.new(80, 24, 0)
  _ = pane.push(process.terminal_output().bytes)
  pane.frame(0).text()
}

// Types the keys, and waits for the screen to show the text.
fn press(process: HostProcess, keys: Str, expected: Str) {
  process.type_text(keys)
  _ = becomes_true(5s, () => screen(process).contains(expected))
  expect screen(process).contains(expected)
}

fn start(arguments: Str) -> HostProcess { start_command(arguments, has_terminal: true) }

test "a file opens with its protein showing" with scenarios {
  with_machine(() => {
    process = start("opsin.gb")
    press(process, "", "[M][A][E][E][W]")
    process.type_text(quit)
    expect process.wait_for_exit(5s) == 0
  })
}

test "it says why it can't start" with scenarios {
  with_machine(() => {
    expect run_command("list.txt") == CommandResult {
      exit_code: 1,
      stderr: "gene-edit: list.txt: line 1: a GenBank file begins with LOCUS, a name and a length in bp\n",
    }

    expect run_command("opsin.gb").stderr.contains("can't use the terminal")
    expect run_command("").exit_code == 2
  })
}
