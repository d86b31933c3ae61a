shared type Printer { lines: List<Text> = [] }

fn Printer.add(edit self, line: Text) { @lines.push(line) }

shared port Paper = Printer { add }

// Group 0 has no text, as when none of its traits settled.
test "printouts come out once each and in order, whichever is ready first" (delays: [u8; 12])
    with Paper = Printer {} {
  with Outbox = Tray() {
    simulate(() => tasks.each_index(delays.size, group => {
      _ = tasks.sleep(Duration.from_ms(delays[group]))
      send(
        group,
        (edit printout) => if group > 0 { printout.page.add("{group}") },
        (printout, follows_text) => {
          _ = tasks.sleep(30ms)
          Paper.add("{printout.page.text().utf8_lossy()} {follows_text}")
        },
      )
    }))
  }

  expect Paper.lines == [" false", "1 false"] + List.filled_by(10, n => "{n + 2} true")
}
