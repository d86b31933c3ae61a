// Puts what the cores have to print back in order. A core leaves its group's printout here and goes
// on to another, and whichever core finds that the next one is ready prints it.
import cores
import tasks
import ./page { Page }

// What there is to say about one group of traits.
pub data Printout { warnings: List<Text> = [], page: Page = Page() }

pub type Tray {
  turn: Size = 0,  // the first group that hasn't been printed in full
  ready: Map<Size, Printout> = Map(),
  spare: List<Printout> = [],  // Their memory is used again.
  has_printed: Bool = false,
}

pub fn Tray.new() -> Tray { Tray {} }

const turn_moved = tasks.Notify.new()

fn Tray.is_within(self, group: Size, lead: Int) -> Bool { group - @turn <= lead }

fn Tray.take_spare(edit self) -> Printout { @spare.pop() else Printout {} }

fn Tray.put(edit self, group: Size, take printout: Printout) { @ready[group] = printout }

// Also returns whether an earlier printout had any text.
fn Tray.take_next(edit self) -> (Printout, Bool)? { (try @ready.swap_remove(@turn), @has_printed) }

fn Tray.end_turn(edit self, take printout: Printout) {
  @has_printed |= not printout.page.text().is_empty()
  printout.warnings.clear()
  printout.page.clear()
  @spare.push(printout)
  @turn += 1
  turn_moved.wake_all()
}

pub locked port Outbox = Tray { is_within, take_spare, put, take_next, end_turn }

// Has `fill` make the group's printout, and then passes each one whose turn has come to `print`,
// along with whether any text came before it. Call this once for each group, on any core.
pub fn send<E>(group: Size, fill: fn(edit Printout), print: fn(Printout, Bool) fails E) fails E {
  // A slow reader mustn't let printouts pile up. The wait only ends early if another core failed.
  lead = cores.count()
  if not turn_moved.wait_until(test: () => Outbox.is_within(group, lead)) { return }

  var printout = Outbox.take_spare()
  fill(edit printout)
  Outbox.put(group, printout)
  while Outbox.take_next() is some((next, follows_text)) {
    print(next, follows_text)
    Outbox.end_turn(next)
  }
}
