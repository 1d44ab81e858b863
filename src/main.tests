// These tests run the real main on a simulated machine, whose folder "office" holds the sample.
import extra/tui
import server/scenarios {
  HostProcess, becomes_true, read_file, remove_file, run_command, start_command, write_file,
}
import ./samples { claims_csv, items_csv, workings_csv }

fn in_office(scene: fn()) {
  scenarios.run(main, autostart: false, () => {
    write_file("office/items.csv", items_csv)
    write_file("office/claims.csv", claims_csv)
    write_file("office/workings.csv", workings_csv)
    scene()
  })
}

fn screen(clerk: HostProcess) -> Text {
  var pane = tui.Pane.new(80, 24, 0)
  _ = pane.push(clerk.terminal_output().bytes)
  pane.frame(0).text()
}

// Types the keys, and waits for the screen to show the text.
fn press(clerk: HostProcess, keys: Str, expected: Str) {
  clerk.type_text(keys)
  _ = becomes_true(10s, () => screen(clerk).contains(expected))
  expect screen(clerk).contains(expected)
}

fn start_clerk() -> HostProcess {
  clerk = start_command("office", has_terminal: true)
  press(clerk, "", "duck head")
  clerk
}

test "q quits, and Ctrl-C isn't a success" with scenarios {
  in_office(() => {
    (key, exit_code) = each(("q", 0), ("\x03", 130))
    clerk = start_clerk()
    clerk.type_text(key)
    expect clerk.wait_for_exit(1s) == exit_code
  })
}

test "a promise outlives a kill, and a clerk with an old screen can't make it again"
    with scenarios {
  in_office(() => {
    (first, second) = (start_clerk(), start_clerk())
    press(first, "\x1b[B\x1b[Bc", "Promise item I2 for claim C1?")
    press(second, "\x1b[B\x1b[Bc", "Promise item I2 for claim C1?")
    press(first, "y", "See outbox/0001-slip.txt.")
    first.signal(:kill)

    press(second, "y", "That item is already promised to claim C1.")
    expect not screen(second).contains("duck head")
    expect (read_file("office/outbox/0001-slip.txt") else "").contains("To:    Brook End")
    expect read_file("office/outbox/0002-slip.txt") is none
  })
}

test "the program won't start without a terminal, and says so" with scenarios {
  in_office(() => {
    ended = run_command("office")
    expect ended.exit_code == 1 and ended.stderr.contains("can't use the terminal")
  })
}

test "a list that can't be used is refused, with its name and the line" with scenarios {
  in_office(() => {
    name = each("items.csv", "claims.csv", "workings.csv")
    write_file("office/{name}", "shopping\n")
    ended = run_command("office", has_terminal: true)
    expect ended.exit_code == 1
    expect (ended.stdout + ended.stderr).contains("{name}, line 1: there's no column named")
  })
}

test "a missing folder is refused" with scenarios {
  in_office(() => {
    ended = run_command("elsewhere")
    expect ended.exit_code == 1 and ended.stderr.contains("no such file or folder")
  })
}

test "a missing decisions.json stops the program starting, unless the outbox is empty"
    with scenarios {
  in_office(() => {
    clerk = start_clerk()
    press(clerk, "cy", "Promised item I6 for claim C3.")
    clerk.type_text("q")
    expect clerk.wait_for_exit(1s) == 0
    paths: List<Text> = ["office/outbox/0001-slip.txt", "office/outbox/0001-message.txt"]
    papers = paths.map(path => read_file(path) else panic("it was written"))

    remove_file("office/decisions.json")
    ended = run_command("office")
    expect ended.exit_code == 1 and ended.stderr.contains("latest decisions.json must be put back")
    expect paths.filter_map(path => read_file(path)) == papers
    expect read_file("office/decisions.json") is none

    for path in paths { remove_file(path) }
    press(start_clerk(), "", "Queue (19)")
  })
}
