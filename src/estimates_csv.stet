// Writes the rows of `estimates --csv` straight to bytes. There are millions of them, and each must
// come out exactly as `tables.render` would write its row of estimates_table.stet. That puts every
// cell of a row in quotes if any starts with a minus, or is a name that a spreadsheet could
// misread. So each piece of a row is kept in two styles, bare and quoted, which are numbered 0
// and 1.
import parallel
import ./digits { Pattern, Texts }
import ./hills { HillCounts }
import ./lanes { lane_set, plus, width, zeros }
import ./page { Page }
import ./results { Estimates, FieldEffect, as_percent }
import ./tables { Notation, render }
import ./trial { Trial }

// A name as a cell, in each style. It has no bare one if it puts its whole row in quotes.
data Cell { bare: Text?, quoted: Text }

fn Cell.new(name: Str) -> Cell {
  bare = render([[name, "1"]], [], :csv).strip_suffix(",1\n").map(cell => Text(cell))
  if bare == name { return Cell { bare, quoted: "\"{name}\"" } }
  Cell { bare, quoted: render([[name, "-1"]], [], :csv).trim_suffix(",\"-1\"\n") }
}

const unfit: u8 = 128

// A piece is text that's copied whole, after which the next piece overwrites whatever was too much.
// Its last byte is its size, or `unfit` if it's too long.
fn piece<n>(text: Str) -> [u8; n] {
  var bytes = [unfit; n]
  if text.size >= n { return bytes }
  bytes[..text.size].copy_from(text.bytes)
  bytes[n - 1] = u8(text.size)
  bytes
}

// What's inside a cell's quotes, which must also be all of the bare cell.
fn Cell.inside(self) -> [u8; 32] {
  inside = @quoted.slice(1, @quoted.size - 1) else panic("it's in quotes")
  if @bare is some(bare) and bare != inside { [unfit; 32] } else { piece<32>(inside) }
}

// The names of one kind of row. `cells` has those whose pieces are unfit, by row.
type NamePieces {
  kind: Str,
  pieces: List<[u8; 32]>,
  least_styles: List<u8>,
  cells: Map<Size, Cell>,
}

fn NamePieces.new(kind: Str, names: [Text]) -> NamePieces {
  var found = NamePieces { kind, pieces: [], least_styles: [], cells: Map() }
  for row, cell in take parallel.map(names, name => Cell(name)) {
    found.pieces.push(cell.inside())
    found.least_styles.push(u8(cell.bare is none))
    if found.pieces[row][31] == unfit { found.cells[row] = cell }
  }

  found
}

// Writes each trait's rows. It holds their names, which are the same for every trait.
pub type RowWriter { varieties: NamePieces, blocks: NamePieces, years: NamePieces }

pub fn RowWriter.new(field_book: Trial) -> RowWriter {
  RowWriter {
    varieties: NamePieces("variety", field_book.varieties),
    blocks: NamePieces("block", field_book.blocks),
    years: NamePieces("year", field_book.years),
  }
}

pub fn RowWriter.add_trait(self, name: Str, found: Estimates, hills: HillCounts?, edit page: Page) {
  cell = Cell(name)
  Section(cell, found, @varieties, found.merits.columns(), hills?.varieties).add_to(edit page)
  for (names, levels, of_levels) in [
    (@blocks, found.blocks[..], hills?.blocks),
    (@years, found.years[..], hills?.years),
  ] {
    plots = levels.map(level => u32(level.plots))
    effects = levels.map(level => level.effect else F64.nan())
    reliabilities = List.filled(levels.size, F64.nan())
    Section(cell, found, names, (plots, effects, reliabilities), of_levels).add_to(edit page)
  }
}

// One trait's rows of one kind. An effect or a reliability that's NaN is left blank.
type Section {
  starts: [Text; 2],  // in each style, up to the inside of the name
  least_style: u8,
  average: F64,
  notation: Notation,
  names: read NamePieces,
  plots: [u32],
  hills: [Size]?,
  effects: [F64],
  reliabilities: [F64],
}

fn Section.new(
  trait_cell: Cell,
  found: Estimates,
  names: NamePieces,
  columns: ([u32], [F64], [F64]),
  hills: [Size]?,
) -> Section {
  Section {
    starts: ["{trait_cell.bare else ""},{names.kind},", "{trait_cell.quoted},\"{names.kind}\",\""],
    least_style: u8(trait_cell.bare is none),
    average: found.average,
    notation: Notation(found.plot_spread),
    names,
    plots: columns.0,
    hills,
    effects: columns.1,
    reliabilities: columns.2,
  }
}

// Rows with hills are all written one at a time, which takes far less than fitting them does.
fn Section.add_to(self, edit page: Page) {
  var row = 0
  if @notation is :places(places) and @starts[1].size < 64 and @hills is none {
    (pattern, starts) = (Pattern(places), [piece<64>(@starts[0]), piece<64>(@starts[1])])
    while row + width <= @plots.size {
      (end, written) = @write_eights(row, starts, pattern, edit page.room(16 * width * row_room))
      page.keep(written)
      if end == row {
        for at in row..row + width { @add_row(at, edit page) }
      }

      row = if end == row { row + width } else { end }
    }
  }

  for at in row..@plots.size { @add_row(at, edit page) }
}

// Writes any row, more slowly.
fn Section.add_row(self, row: Size, edit page: Page) {
  (effect, reliability) = (@effects[row], @reliabilities[row])
  difference = if effect.is_nan() { "" } else { @notation.show(effect) }
  expected = if effect.is_nan() { "" } else { @notation.show(@average + effect) }
  percent = if reliability.is_nan() { "" } else { "{as_percent(reliability)}%" }
  has_minus = difference.starts_with("-") or expected.starts_with("-")
  style = Int(@least_style | @names.least_styles[row] | u8(has_minus))
  page.add(@starts[style])
  name = @names.pieces[row]
  if name[31] != unfit {
    page.add(name[..name[31]])
  } else {
    cell = @names.cells.get(row) else panic("an unfit name has its cell")
    page.add(
      if style == 0 {
        (cell.bare else "").bytes
      } else {
        cell.quoted.bytes[1..cell.quoted.size - 1]
      }
    )
  }

  (comma, end) = (commas[style], line_ends[style])
  page.add("{comma}{@plots[row]}")
  if @hills is some(hills) { page.add("{comma}{hills[row]}") }
  page.add("{comma}{difference}{comma}{expected}{comma}{percent}{end}")
}

fn in_both_styles(text: fn(Size) -> Text) -> [[u8; 16]; 2] {
  [piece<16>(text(0)), piece<16>(text(1))]
}

// Each of these is in both styles. The last ending is for a row with no reliability.
const commas: [Text; 2] = [",", "\",\""]
const line_ends: [Text; 2] = ["\n", "\"\n"]
const comma_pieces = [piece<4>(commas[0]), piece<4>(commas[1])]

// Each small number of plots with the commas around it, in both styles.
type CountPieces { all: List<[[u8; 16]; 2]> }
  claim every plots, both in @all {
    is_count_piece(both[0], plots, 0) and is_count_piece(both[1], plots, 1)
  }

spec fn between_commas(plots: Int, style: Int) -> [u8] {
  comma = if style == 0 { ",".bytes } else { "\",\"".bytes }
  comma + signed_decimal(plots) + comma
}

spec fn is_count_piece(own: [u8; 16], plots: Int, style: Int) -> Bool {
  own[15] < 16 and text_of(own) == between_commas(plots, style)
}

fn count_piece(plots: Size, style: Size) -> [u8; 16] {
  claim is_count_piece(result, plots, style)

  text = "{commas[style]}{plots}{commas[style]}"
  if text.size >= 16 { panic("the number is small") }
  piece<16>(text)
}

fn CountPieces.new(count: Size) -> CountPieces {
  CountPieces {
    all: List.filled_by(count, plots => [count_piece(plots, 0), count_piece(plots, 1)]),
  }
}

const plots_pieces = CountPieces(1024)

const endings = List.filled_by(102, n => {
  percent = if n <= 100 { "{n}%" } else { "" }
  in_both_styles(style => "{commas[style]}{percent}{line_ends[style]}")
})

// The most that's stored for a row.
const row_room = 64 + 32 + 16 + 16 + 4 + 16 + 16

// Writes eight rows at a time to `out`, while there's room for them and they're all usual.
// Returns the next row, and the number of bytes written.
simd fn Section.write_eights(
  self,
  first_row: Size,
  starts: [[u8; 64]; 2],
  pattern: Pattern,
  edit out: [u8],
) -> (Size, Size) {
  // The rows come in order, and each has its own name and number of plots.
  claim before put_front(_, _, name, plots, _) {
    @plots.get(first_row + put_front.calls.size) == plots
      and @names.pieces.get(first_row + put_front.calls.size) == name
      and name[31] != unfit
  }

  // A row with no estimate is given no numbers.
  claim before put_back(_, _, differences, expected, k, percent, _) {
    row = first_row + put_front.calls.size - 1
    k < width
      and (@effects.get(row) is some(effect)
        and (effect.is_nan() == (differences.size[k] == 0))
        and (effect.is_nan() == (expected.size[k] == 0)))
      and (@reliabilities.get(row) is some(reliability)
        and (percent == 101 or not reliability.is_nan()))
  }

  var row = first_row, done = 0
  while row + width <= @plots.size and done + width * row_room <= out.size {
    invariant row == first_row + put_front.calls.size

    (effects, reliabilities) = (@effects[row..row + width], @reliabilities[row..row + width])
    var effect = zeros, hundreds = zeros, percents = [u64(0); width], styles = [u64(0); width]
    for k in 0..width { effect[k] = effects[k] }
    for k in 0..width { hundreds[k] = 100.0 * reliabilities[k] }
    for k in 0..width {
      percents[k] = if reliabilities[k].is_nan() { 101 } else { digits.nearest(hundreds[k]) }
    }

    prove every k in 0..width { identical(effect[k], @effects[row + k]) }
    prove every k in 0..width { percents[k] == 101 or not @reliabilities[row + k].is_nan() }
    differences = pattern.write(effect)
    expected = pattern.write(plus(effect, [@average; width]))
    unusual = lane_set(k => {
      (if effect[k].is_nan() { 1 } else { min(differences.size[k], expected.size[k]) }) == 0
    })

    if unusual | lane_set(k => digits.is_near_tie(hundreds[k])) != 0 { break }
    prove unusual == 0
    prove every k in 0..width { effect[k].is_nan() == (differences.size[k] == 0) } by { cases k }
    prove every k in 0..width { effect[k].is_nan() == (expected.size[k] == 0) } by { cases k }
    for k in 0..width {
      styles[k] = differences.minus[k] | expected.minus[k] | u64(@least_style)
    }

    (plots, names) = (@plots[row..row + width], @names.pieces[row..row + width])
    least_styles = @names.least_styles[row..row + width]
    edit eight = out[done..done + width * row_room]
    var at = 0
    for k in 0..width {
      invariant row + k == first_row + put_front.calls.size

      if plots[k] >= plots_pieces.all.size or names[k][31] == unfit { return (row, done) }
      style = Int((styles[k] | u64(least_styles[k])) & 1)
      edit line = eight[at..at + row_room]
      used = put_front(edit line, starts[style], names[k], plots[k], style)
      at += put_back(edit line, used, differences, expected, k, percents[k], style)
    }

    (row, done) = (row + width, done + at)
  }

  (row, done)
}

spec fn text_of(piece: [u8]) -> [u8] { piece[..min(Int(piece.last() else 0), piece.size)] }

// Stores a row up to its effect, and returns where that goes.
inline fn put_front(
  edit line: [u8],
  start: [u8; 64],
  name: [u8; 32],
  plots: u32,
  style: Size,
) -> Size {
  claim if start[63] < 64 and name[31] < 32 {
    style < 2
      and result <= line.size
      and line[..result] == text_of(start) + text_of(name) + between_commas(plots, style)
  }

  var used = put(edit line, 0, start)
  used = put(edit line, used, name)
  put(edit line, used, plots_pieces.all[plots][style])
}

// Stores the rest of lane k's row, and returns where it ends.
inline fn put_back(
  edit line: [u8],
  at: Size,
  differences: Texts,
  expected: Texts,
  k: Size,
  percent: u64,
  style: Size,
) -> Size {
  claim at <= result <= line.size and line[..at] == (old line)[..at]

  // With no estimate, the row has nothing more in its cells.
  claim if k < width and differences.size[k] == 0 and expected.size[k] == 0 and percent == 101 {
    style < 2
      and line[at..result] == commas[style].bytes + commas[style].bytes + line_ends[style].bytes
  }

  var used = put_text(edit line, at, differences, k)
  used = put(edit line, used, comma_pieces[style])
  used = put_text(edit line, used, expected, k)
  put(edit line, used, endings[percent][style])
}

// Each of these stores a piece at `at`, and returns where it ends. Every size is below its mask,
// which only shows the compiler that the row has room.

inline fn put<n>(edit out: [u8], at: Size, text: [u8; n]) -> Size {
  claim at <= result <= out.size and out[..at] == (old out)[..at]
  claim if text[n - 1] < n and n is 4 | 16 | 32 | 64 { out[at..result] == text_of(text) }

  out[at..at + n].copy_from(text)
  at + (Int(text[n - 1]) & (n - 1))
}

inline fn put_text(edit out: [u8], at: Size, texts: Texts, k: Size) -> Size {
  out.store_le64(at, texts.first[k])
  out.store_le64(at + 8, texts.second[k])
  at + Int(texts.size[k] & 15)
}
