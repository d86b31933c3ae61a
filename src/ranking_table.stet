// The table of `shortlist`, which has a row for each variety. It's long, so it's built a column at
// a time, on all cores.
import unicode { Align }
import ./columns { Column, is_plain, render_columns }
import ./ranking { Criterion }
import ./shortlist { Shortlist, Verdict, judge }
import ./tables { Format, Notation, is_blank_cell }
import ./trial { Trial }

// The first columns, in order, by their headings.
table StandingColumn | align: Align | needs_hills: Bool {
  rank               | :right       | false
  variety            | :left        | false
  score              | :right       | false
  plots              | :right       | false
  hills              | :right       | true
  reliability        | :right       | false
  grow               | :right       | false
  verdict            | :left        | false
}

// After those, each criterion has two: what a variety is expected to measure in its trait, and on
// how many plots. They hold the criterion's number.
type RankingColumn = standing(StandingColumn) | expected(Size) | trait_plots(Size)

fn columns_of(field_book: Trial, criterion_count: Size) -> List<RankingColumn> {
  // Each column is there once, but for hills that the trial doesn't have.
  claim result.first() == :standing(:rank)
  claim result.size
    == StandingColumn.all.size - Int(not field_book.has_hills()) + 2 * criterion_count
  claim every column: StandingColumn {
    result.has(:standing(column)) == (column != :hills or field_book.has_hills())
  }

  claim every number in 0..criterion_count {
    result.has(:expected(number)) and result.has(:trait_plots(number))
  }

  var columns = List<RankingColumn>()
  for column in StandingColumn.all {
    if field_book.has_hills() or not column.needs_hills { columns.push(:standing(column)) }
  }

  for number in 0..criterion_count {
    columns.push(:expected(number))
    columns.push(:trait_plots(number))
  }

  columns
}

// Returns a column that has just its heading.
fn RankingColumn.headed(self, field_book: Trial, criteria: [Criterion], format: Format) -> Column {
  claim result.cells.size == 1

  match self {
    :standing(own) => Column(own.name, own.align, format)
    :expected(number) => Column(field_book.traits[criteria[number].column], :right, format)
    :trait_plots(number) => {
      name = field_book.traits[criteria[number].column]
      Column(if format is :csv { "{name} plots" } else { "plots" }, :right, format)
    }
  }
}

// Returns the table in pieces of `piece_rows`.
pub fn render(
  field_book: Trial,
  criteria: [Criterion],
  list: Shortlist,
  format: Format,
  piece_rows: Size = 512,
) -> List<Text> {
  claim any render_columns(_, _, _) returned pieces { pieces == result }

  // Each column has what it should, in the order of the list.
  claim before render_columns(filled, _, _) {
    last columns_of(book, count) returned wanted
      and identical(book, field_book)
      and count == criteria.size
      and filled.size == wanted.size
      and every at, column in wanted { shows(filled[at].cells, column, field_book, criteria, list) }
  }

  columns = columns_of(field_book, criteria.size)
  var filled = columns.map(column => column.headed(field_book, criteria, format))
  filled.parallel_each((at, edit own) => columns[at].fill(edit own, field_book, criteria, list))
  render_columns(filled, format, piece_rows)
}

// Whether the cells below a column's heading are each about their own row's variety.
spec fn shows(
  cells: [List<u8>],
  column: RankingColumn,
  field_book: Trial,
  criteria: [Criterion],
  list: Shortlist,
) -> Bool {
  match column {
    :standing(own) => cells.size == 1 + list.order.size and every row in 0..list.order.size {
      shows_standing(cells[row + 1], own, field_book, list, row)
    }
    :expected(_) => true
    :trait_plots(number) => criteria.get(number) is some(criterion)
      and cells.size == 1 + list.order.size
      and every row, variety in list.order {
        cells[row + 1] == signed_decimal(criterion.estimates.merits.plots_of(variety))
      }
  }
}

spec fn shows_standing(
  cell: [u8],
  column: StandingColumn,
  field_book: Trial,
  list: Shortlist,
  row: Int,
) -> Bool {
  (some(variety), some(grow)) = (list.order.get(row), list.allotted.get(row)) else return false
  match column {
    :variety => field_book.varieties.get(variety) is some(name)
      and if is_plain(name) { cell == name.bytes }
    :plots => cell == signed_decimal(list.standings.get(row)?.plots else 0)
    :hills => cell == signed_decimal(list.standings.get(row)?.hills else 0)
    :grow => if grow > 0 { cell == signed_decimal(grow) } else { is_blank_cell(cell) }
    :rank | :score | :reliability | :verdict => true
  }
}

fn RankingColumn.fill(
  self,
  edit column: Column,
  field_book: Trial,
  criteria: [Criterion],
  list: Shortlist,
) {
  claim if (old column.cells).size == 1 { shows(column.cells, self, field_book, criteria, list) }

  match self {
    :standing(own) => own.fill(edit column, field_book, list)
    :expected(number) => {
      found = criteria[number].estimates
      (_, effects, _) = found.merits.columns()
      column.add_numbers(
        list.order.map(variety => found.average + effects[variety]),
        Notation(found.plot_spread),
      )
    }
    :trait_plots(number) => {
      plots = criteria[number].estimates.merits.plots
      for variety in list.order { column.add_count(plots[variety]) }
    }
  }
}

fn StandingColumn.fill(self, edit column: Column, field_book: Trial, list: Shortlist) {
  claim column.cells.size == (old column.cells).size + list.order.size
  claim every row in 0..list.order.size {
    shows_standing(column.cells[(old column.cells).size + row], self, field_book, list, row)
  }

  blank = column.format.blank()
  for row, variety in list.order {
    // A variety that couldn't be ranked has no standing, and no plots or hills.
    standing = list.standings.get(row)
    match self {
      :rank => if standing is none { column.add(blank) } else { column.add_count(row + 1) }
      :variety => column.add(field_book.varieties[variety])
      :score => column.add(standing.map(own => "{own.score}") else blank)
      :plots => column.add_count(standing?.plots else 0)
      :hills => column.add_count(standing?.hills else 0)
      :reliability => column.add(standing.map(own => "{own.reliability}%") else blank)
      :grow => if list.allotted[row] > 0 {
        column.add_count(list.allotted[row])
      } else {
        column.add(blank)
      }
      :verdict => column.add(verdict_in(list, row))
    }
  }
}

fn verdict_in(list: Shortlist, row: Size) -> Str {
  if list.standings.get(row) is some(standing) { return judge(standing, list.budget).words }
  if list.budget.checks.has(list.order[row]) { Verdict.check.words } else { "not measured" }
}
