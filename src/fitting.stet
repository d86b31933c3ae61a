// Shares the groups of traits among the cores, and chooses the fit for each.
import cores
import tasks
import ./design { Design }
import ./first_fit
import ./hill_fit
import ./hill_tally { HillLayout }
import ./lanes { width }
import ./layout { Layout }
import ./quick_fit { QuickFitter }
import ./results { Detail, Fit }
import ./trial { Trial }

// With fewer blocks and years than this, an inverse in every round costs little.
const min_quick_levels = 64

// What's the same for every group.
type Job {
  field_book: read Trial,
  max_rounds: Int,
  detail: Detail,
  layout: Layout,
  design: Design?,  // if the quick fit is to be tried
  hill_layout: HillLayout?,
}

fn Job.new(field_book: Trial, max_rounds: Int, detail: Detail) -> Job {
  claim result.max_rounds == max_rounds and identical(result.field_book, field_book)
  claim (result.hill_layout is not none) == field_book.has_hills()

  layout = Layout(field_book)
  is_quick = layout.level_count >= min_quick_levels and max_rounds >= quick_fit.min_rounds
  design = if is_quick { Design(layout) } else { none }
  hill_layout = if field_book.has_hills() { HillLayout(field_book, layout) } else { none }
  Job { field_book, max_rounds, detail, layout, design, hill_layout }
}

// One core's part of a job.
type Worker { job: read Job, quick: QuickFitter? }

fn Worker.new(job: Job) -> Worker {
  Worker {
    job,
    quick: if job.design is some(design) { QuickFitter(design, job.detail) } else { none },
  }
}

// A fit for each of a group's traits. They carry its number, since the cores finish in any order.
pub type GroupFits { pub readonly group: Size, pub readonly fits: List<Fit> }

// A trait gets the fit with hills, else the quick fit, else the first fit. Which one it gets
// depends on that trait alone.
fn Worker.fit(edit self, group: Size) -> GroupFits {
  claim result.group == group and result.fits.size == @job.field_book.traits_in(group).size

  // Each trait's fit is what one of the fitters found in that trait's own group and lane.
  claim every k, own in result.fits {
    (any QuickFitter.fit(_, _, asked) returned fits {
      asked == group and fits.get(k) is some(some(found)) and identical(found, own)
    })
      or (any hill_fit.fit_group(_, _, _, asked, rounds, _) returned fits {
        asked == group
          and rounds == @job.max_rounds
          and fits.get(k) is some(some(found))
          and identical(found, own)
      })
      or (any first_fit.fit_group(_, _, asked, rounds, _) returned fits {
        asked == group
          and rounds == @job.max_rounds
          and fits.get(k) is some(found)
          and identical(found, own)
      })
  }

  // A trait that the fit with hills takes never gets a fit that counts its spots as merit.
  claim if @job.hill_layout is not none {
    last hill_fit.fit_group returned fits and every k, own in result.fits {
      if fits.get(k) is some(some(found)) { identical(found, own) }
    }
  }

  field_book = @job.field_book
  count = field_book.traits_in(group).size

  // A fit has none for each trait that it leaves, and the next only runs if some trait is left.
  var with_hills = List<Fit?>.filled(width, none), quick = List<Fit?>.filled(width, none)
  var first = List<Fit>()
  if @job.hill_layout is some(hill_layout) {
    with_hills =
      hill_fit.fit_group(field_book, @job.layout, hill_layout, group, @job.max_rounds, @job.detail)
  }

  if is_any_left(count, with_hills, quick) and edit @quick is some(fitter) {
    quick = fitter.fit(field_book.measurements, group)
  }

  if is_any_left(count, with_hills, quick) {
    first = first_fit.fit_group(field_book, @job.layout, group, @job.max_rounds, @job.detail)
  }

  var fits = List<Fit>()
  for k in 0..count {
    fits.push(with_hills[k].take() else quick[k].take() else first[k])
  }

  // The quick fit counts varieties by slots and the rest by cells, so each is a check on the other.
  if not fits.all(each => each.adds_up(@job.detail)) { panic("a trait's numbers of plots add up") }
  GroupFits { group, fits }
}

fn is_any_left(count: Size, with_hills: [Fit?], quick: [Fit?]) -> Bool {
  for k in 0..count {
    if with_hills[k] is none and quick[k] is none { return true }
  }

  false
}

// Hands out the groups in order.
type Counter { next: Size = 0 }

fn Counter.draw(edit self) -> Size {
  @next += 1
  @next - 1
}

locked port Groups = Counter { draw }

// Fits the groups on all cores, and passes each one's fits to `use` on the same core.
// Returns what that does, in order.
pub fn map_groups<R: Copy + Owned, E: Copy>(
  field_book: Trial,
  max_rounds: Int,
  detail: Detail,
  use: concurrent fn(take GroupFits) -> R fails E,
) -> List<R> fails E {
  // Every group is fitted on this trial, in the rounds that were allowed.
  claim before Worker.fit(worker, _) {
    identical(worker.job.field_book, field_book) and worker.job.max_rounds == max_rounds
  }

  job = Job(field_book, max_rounds, detail)
  group_count = field_book.group_count()
  shares = with Groups = Counter {} {
    cores.map(List.filled(min(cores.count(), group_count), 0), _ => {
      var worker = Worker(job), done = List<(Size, R)>()
      loop {
        // A core is only canceled if another has failed.
        group = Groups.draw()
        if group >= group_count or tasks.is_canceled() { return done }
        done.push((group, use(worker.fit(group))))
      }
    })
  }

  var all = List<(Size, R)>(), results = List<R>()
  for share in take shares { all.append(share) }
  all.sort_by(each => each.0)
  for (_, result) in take all { results.push(result) }
  results
}

// Returns a fit for each trait, in order.
pub fn fit_traits(field_book: Trial, max_rounds: Int, detail: Detail) -> List<Fit> {
  claim result.size == field_book.traits.size
  claim before map_groups(book, rounds, _, _) {
    identical(book, field_book) and rounds == max_rounds
  }

  claim any by_column(groups, _) returned _ { are_by_column(groups, result) }

  by_column(map_groups(field_book, max_rounds, detail, (take each) => each), field_book.traits.size)
}

// Whether each fit is the one from its own column's group and lane.
spec fn are_by_column(groups: [GroupFits], fits: [Fit]) -> Bool {
  every column, own in fits {
    groups.get(column / width) is some(each)
      and each.group == column / width
      and each.fits.get(column % width) is some(found)
      and identical(found, own)
  }
}

fn by_column(take groups: List<GroupFits>, trait_count: Size) -> List<Fit> {
  claim result.size == trait_count
  claim are_by_column(old groups, result)

  var fits = List<Fit>()
  for number, each in take groups {
    if each.group != number or fits.size != number * width or each.fits.size > width {
      panic("each group is fitted once, and only the last isn't full")
    }

    fits.append(take each.fits)
  }

  if fits.size != trait_count { panic("every group is fitted") }
  fits
}
