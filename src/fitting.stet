// Shares the groups of traits among the cores, and chooses the fit for each.
import cores
import tasks
import ./design { Design }
import ./fit
import ./layout { Layout }
import ./quick_fit { QuickFitter }
import ./results { Detail, Fit }
import ./trial { Trial }

// With fewer blocks and years than this, an inverse in every round costs little.
const min_quick_levels = 64

// What's the same for every group.
type Job {
  field_book: read Trial,
  max_rounds: Int,
  detail: Detail,
  layout: Layout,
  design: Design?,  // if the quick fit is to be tried
}

fn Job.new(field_book: Trial, max_rounds: Int, detail: Detail) -> Job {
  layout = Layout(field_book)
  is_quick = layout.level_count >= min_quick_levels and max_rounds >= quick_fit.min_rounds
  design = if is_quick { Design(layout) } else { none }
  Job { field_book, max_rounds, detail, layout, design }
}

// One core's part of a job.
type Worker { job: read Job, quick: QuickFitter? }

fn Worker.new(job: Job) -> Worker {
  Worker { job, quick: if job.design is some(plan) { QuickFitter(plan, job.detail) } else { none } }
}

// Returns a fit for each of the group's traits. Which fit a trait gets depends on that trait alone.
fn Worker.fit(edit self, group: Size) -> List<Fit> {
  field_book = @job.field_book
  var found = List<Fit?>()
  if edit @quick is some(quick) { found = quick.fit(field_book.measurements, group) }
  count = field_book.traits_in(group).size
  found.truncate(count)
  found.grow_to(count, none)

  var fits = List<Fit>(), slow_fits = List<Fit>()
  if found.any(each => each is none) {
    slow_fits = fit.fit_group(field_book, @job.layout, group, @job.max_rounds, @job.detail)
  }

  for k, each in take found { fits.push(each else slow_fits[k]) }
  fits
}

// Hands out the groups in order.
type Counter { next: Size = 0 }

fn Counter.draw(edit self) -> Size {
  @next += 1
  @next - 1
}

locked port Groups = Counter { draw }

// Fits the groups on all cores, and passes each one's number and fits to `use` on the same core.
// Returns what that does, in order.
pub fn map_groups<R: Copy + Owned, E: Copy>(
  field_book: Trial,
  max_rounds: Int,
  detail: Detail,
  use: concurrent fn(Size, take List<Fit>) -> R fails E,
) -> List<R> fails E {
  job = Job(field_book, max_rounds, detail)
  group_count = field_book.group_count()
  shares = with Groups = Counter {} {
    cores.map(List.filled(min(cores.count(), group_count), 0), _ => {
      var worker = Worker(job), done = List<(Size, R)>()
      loop {
        // A core is only canceled if another has failed.
        group = Groups.draw()
        if group >= group_count or tasks.is_canceled() { return done }
        done.push((group, use(group, worker.fit(group))))
      }
    })
  }

  var all = List<(Size, R)>(), results = List<R>()
  for share in take shares { all.append(share) }
  all.sort_by(each => each.0)
  for (_, result) in take all { results.push(result) }
  results
}

// Returns a fit for each trait, in order.
pub fn fit_traits(field_book: Trial, max_rounds: Int, detail: Detail) -> List<Fit> {
  var fits = List<Fit>()
  for more in take map_groups(field_book, max_rounds, detail, (_, take each) => each) {
    fits.append(more)
  }

  fits
}
