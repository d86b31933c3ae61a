// Shares the groups of traits among the cores, and chooses the fit for each.
import cores
import tasks
import ./design { Design }
import ./fit
import ./layout { Layout }
import ./quick_fit { QuickFitter }
import ./results { Detail, Fit }
import ./trial { Trial }

// With fewer blocks and years than this, an inverse in every round costs little.
const min_quick_levels = 64

// What's the same for every group.
pub type Job {
  field_book: read Trial,
  max_rounds: Int,
  detail: Detail,
  layout: Layout,
  design: Design?,  // if the quick fit is to be tried
}

pub fn Job.new(field_book: Trial, max_rounds: Int, detail: Detail) -> Job {
  layout = Layout(field_book)
  is_quick = layout.level_count >= min_quick_levels and max_rounds >= quick_fit.min_rounds
  design = if is_quick { Design(layout) } else { none }
  Job { field_book, max_rounds, detail, layout, design }
}

// One core's part of a job.
pub type Worker { job: read Job, quick: QuickFitter? }

pub fn Worker.new(job: Job) -> Worker {
  Worker { job, quick: if job.design is some(plan) { QuickFitter(plan, job.detail) } else { none } }
}

// Returns a fit for each of the group's traits. Which fit a trait gets depends on that trait alone.
pub fn Worker.fit(edit self, group: Size) -> List<Fit> {
  field_book = @job.field_book
  var found = List<Fit?>()
  if edit @quick is some(quick) { found = quick.fit(field_book.measurements, group) }
  count = field_book.traits_in(group).size
  found.truncate(count)
  found.grow_to(count, none)

  var fits = List<Fit>(), slow_fits = List<Fit>()
  if found.any(each => each is none) {
    slow_fits = fit.fit_group(field_book, @job.layout, group, @job.max_rounds, @job.detail)
  }

  for k, each in take found { fits.push(each else slow_fits[k]) }
  fits
}

// Hands out the groups in order, and lets their results take turns in that order.
type Queue { next: Size = 0, turn: Size = 0 }

const turn_moved = tasks.Notify.new()

fn Queue.draw(edit self) -> Size {
  @next += 1
  @next - 1
}

fn Queue.is_turn(self, group: Size) -> Bool { @turn == group }

fn Queue.end_turn(edit self) {
  @turn += 1
  turn_moved.wake_all()
}

locked port Groups = Queue { draw, is_turn, end_turn }

// Calls `work` for each group, with the worker and the state of the core that drew it. Returns
// those states.
inline fn Job.share<S: Copy + Owned, E: Copy>(
  self,
  first_state: S,
  work: concurrent fn(edit Worker, edit S, Size) fails E,
) -> List<S> fails E {
  group_count = @field_book.group_count()
  cores.map(List.filled(min(cores.count(), group_count), 0), _ => {
    var worker = Worker(self), state = copy first_state
    while not tasks.is_canceled() {
      group = Groups.draw()
      if group >= group_count { break }
      work(edit worker, edit state, group)
    }

    state
  })
}

// Returns a fit for each trait, in order.
pub fn fit_traits(field_book: Trial, max_rounds: Int, detail: Detail) -> List<Fit> {
  job = Job(field_book, max_rounds, detail)
  shares = with Groups = Queue {} {
    job.share(
      List<(Size, List<Fit>)>(),
      (edit worker, edit done, group) => done.push((group, worker.fit(group))),
    )
  }

  var groups = List.filled(field_book.group_count(), List<Fit>()), fits = List<Fit>()
  for share in take shares {
    for (group, some_fits) in take share { groups[group] = some_fits }
  }

  for some_fits in take groups { fits.append(some_fits) }
  fits
}

// Fits each group with its merits, and has `prepare` turn it into a core's state. `deliver` then
// gets that state, for one group at a time and in order, while the other cores go on.
pub fn stream_groups<S: Copy + Owned, E: Copy>(
  field_book: Trial,
  max_rounds: Int,
  first_state: S,
  prepare: concurrent fn(edit S, Size, [Fit]),
  deliver: concurrent fn(S) fails E,
) fails E {
  job = Job(field_book, max_rounds, :merits)
  with Groups = Queue {} {
    _ = job.share(first_state, (edit worker, edit state, group) => {
      prepare(edit state, group, worker.fit(group))

      // The wait only ends early if another core has failed.
      if not turn_moved.wait_until(test: () => Groups.is_turn(group)) { return }
      deliver(state)
      Groups.end_turn()
    })
  }
}
