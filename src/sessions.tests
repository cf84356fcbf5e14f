// These tests run whole explorers on a simulated machine, each with a terminal of 80 by 24.
import random
import sim
import extra/tui
import server/scenarios {
  CommandResult, HostProcess, becomes_true, main_host, power_loss, read_file_bytes, run_command,
  set_disk_fault, start_command, write_file,
}
import file_details
import ./main
import ./samples { members, tabbed }
import ./screen/helpers { down }

fn screen_of(explorer: HostProcess) -> Text {
  var pane = tui.Pane.new(80, 24, 0)
  _ = pane.push(explorer.terminal_output().bytes)
  pane.frame(0).text().words().list().join(" ")
}

fn shows(explorer: HostProcess, keys: Str, text: Str) -> Bool {
  explorer.type_text(keys)
  becomes_true(2s, () => screen_of(explorer).contains(text))
}

fn start_explorer(export_name: Str = "first.txt") -> HostProcess {
  explorer = start_command("{export_name} --review review", has_terminal: true)
  expect shows(explorer, "", "q quit")
  explorer
}

fn quit(explorer: HostProcess) {
  explorer.type_text("q")
  expect explorer.wait_for_exit(2s) == 0
}

fn run_report(export_name: Str = "first.txt") -> Text {
  result = run_command("{export_name} --review review --report")
  expect result.exit_code == 0 and result.stderr.is_empty()
  result.stdout
}

// She checks a block and queries its break, and then the program is killed.
fn review_first_export() {
  write_file("first.txt", members([("S!B10", "7")]))
  explorer = start_explorer()
  expect shows(explorer, "cPer rules\r", "1 of 2 checked")
  expect shows(explorer, "2", "open S!B10")
  expect shows(explorer, "xWhy 7?\r", "queried S!B10")
  explorer.signal(:kill)
  _ = explorer.wait_for_exit(2s)
}

fn first_report() -> Text {
  tabbed([
    "checked | block | S!B2:B31 | Pension | =A2/60 | Per rules",
    "open | block | S!C2:C31 | Cost | =B2*2 |",
    "queried | break | S!B10 | Pension | 7 | Why 7?",
  ])
}

test "her marks outlast a kill and a corrected export" with scenarios {
  scenarios.run(main.main, autostart: false, () => {
    review_first_export()
    expect run_report() == first_report()
    again = start_explorer()
    expect shows(again, "", "checked S!B2:B31") and shows(again, "{down}c\r", "2 of 2 checked")
    quit(again)

    corrected = members([("S!A5", "1"), ("S!C1", "Total cost")])
    var lines = corrected.lines(), rng = random.new(1)
    rng.shuffle(edit lines)
    write_file("second.txt", lines.join("\n"))
    expect run_report("second.txt") == tabbed([
      "changed | block | S!B2:B31 | Pension | =A2/60 | Per rules",
      "checked | block | S!C2:C31 | Total cost | =B2*2 |",
      "gone | break | S!B10 | Pension | 7 | Why 7?",
    ])

    quit(start_explorer("second.txt"))
    last = start_explorer()
    expect shows(last, "", "2 of 2 checked") and shows(last, "2", "queried S!B10")
    quit(last)
  })
}

test "the export, a link to it and half a review are refused and left alone" with scenarios {
  scenarios.run(main.main, autostart: false, () => {
    review_first_export()
    main_host().run_function(() => file_details.make_symlink("first.txt", "link"))
    whole = read_file_bytes("review") else panic("it was saved")
    write_file("half", whole[..whole.size / 2])
    before = main_host().edit_disk(disk => disk.files)
    for name in ["first.txt", "link", "half"] {
      for option in ["", " --report"] {
        result = run_command("first.txt --review {name}{option}", has_terminal: true)
        expect result.exit_code == 1
          and (result.stdout + result.stderr).contains("isn't a whole review")
      }
    }

    expect main_host().edit_disk(disk => disk.files) == before
  })
}

test "a second explorer is refused, but a report isn't" with scenarios {
  scenarios.run(main.main, autostart: false, () => {
    review_first_export()
    first = start_explorer()
    second = run_command("first.txt --review review", has_terminal: true)
    expect second.exit_code == 1 and (second.stdout + second.stderr).contains("another explorer")
    expect run_report() == first_report()
    quit(first)
  })
}

test "without --review, no file is written" with scenarios {
  scenarios.run(main.main, autostart: false, files: [("first.txt", members().bytes)], () => {
    before = main_host().edit_disk(disk => disk.files)
    explorer = start_command("first.txt", has_terminal: true)
    expect shows(explorer, "c", "--review FILE is needed")
    quit(explorer)
    expect main_host().edit_disk(disk => disk.files) == before
  })
}

test "the screen says so if the disk is full, and the next mark is saved once there's room"
    with scenarios {
  scenarios.run(main.main, autostart: false, () => {
    review_first_export()
    explorer = start_explorer()
    set_disk_fault(:full)
    expect shows(explorer, "u", "Not saved: ") and shows(explorer, "", "checked S!B2:B31")
    set_disk_fault(:ok)
    expect run_report() == first_report()
    expect shows(explorer, "u", "0 of 2 checked") and run_report().starts_with("open\t")
    quit(explorer)
  })
}

test "whatever fails, no mark that the screen has shown is lost" with scenarios {
  set_time_limit(120s)
  scenarios.run(main.main, autostart: false, files: [("first.txt", members().bytes)], () => {
    was_shown = simulate(() => {
      explorer = start_command("first.txt --review review", has_terminal: true)
      first = shows(explorer, "cone\r", "checked S!B2:B31")
      second = first and shows(explorer, "xtwo\r", "queried S!C2:C31")
      explorer.signal(:kill)
      [first, second]
    })

    power_loss()
    report = run_report()
    expect not was_shown[0] or report.contains("checked\tblock\tS!B2:B31\tPension\t=A2/60\tone\n")
    expect not was_shown[1] or report.contains("queried\tblock\tS!C2:C31\tCost\t=B2*2\ttwo\n")
  })
}

test "of two explorers that start together one is refused, and reports go on meanwhile"
    with scenarios {
  set_time_limit(120s)
  scenarios.run(main.main, autostart: false, files: [("first.txt", members().bytes)], () => {
    simulate(only: [], () => {
      // The simulator could otherwise hold an explorer up for longer than the waits below.
      sim.set_max_delay(50ms)
      both = List.filled_by(2, _ => start_command("first.txt --review review", has_terminal: true))
      for explorer in both { explorer.type_text("c\r") }
      for _ in 0..3 { expect run_report().lines().size == 2 }
      expect becomes_true(5s, () => both.any(explorer => explorer.exit_code() == 1))
      winner =
        both.first_where(explorer => explorer.exit_code() is none) else panic("both were refused")
      expect shows(winner, "", "1 of 2 checked") and run_report().starts_with("checked\t")
      quit(winner)
    })
  })
}
