// Writes the rows of `estimates --csv` straight to bytes. There are millions of them, and each must
// come out exactly as `tables.render` would write it. That puts every cell of a row in quotes if
// any starts with a minus, or is a name that a spreadsheet could misread. So each piece of a row is
// kept in two styles, bare and quoted, which are numbered 0 and 1.
import parallel
import ./digits { Pattern, Texts }
import ./lanes { lane_set, plus, width, zeros }
import ./results { Estimates, FieldEffect, as_percent }
import ./tables { Notation, render }
import ./trial { Trial }

// Bytes on their way out. The list is never cleared, and only its first `size` bytes count.
pub type Page { bytes: List<u8> = [], size: Size = 0 }

pub fn Page.new() -> Page { Page {} }

pub fn Page.text(self) -> [u8] { @bytes[..@size] }

pub fn Page.clear(edit self) { @size = 0 }

pub fn Page.add(edit self, text: [u8]) {
  @bytes.grow_to(@size + text.size, 0)
  @bytes[@size..@size + text.size].copy_from(text)
  @size += text.size
}

// A name as a cell, in each style. It has no bare one if it puts its whole row in quotes.
data Cell { bare: Text?, quoted: Text }

fn Cell.new(name: Str) -> Cell {
  bare = render([[name, "1"]], [], :csv).strip_suffix(",1\n").map(cell => Text(cell))
  if bare == name { return Cell { bare, quoted: "\"{name}\"" } }
  Cell { bare, quoted: render([[name, "-1"]], [], :csv).trim_suffix(",\"-1\"\n") }
}

const unfit: u8 = 128

// A piece is text that's copied whole, after which the next piece overwrites whatever was too much.
// Its last byte is its size, or `unfit` if it's too long.
fn piece<n>(text: Str) -> [u8; n] {
  var bytes = [unfit; n]
  if text.size >= n { return bytes }
  bytes[..text.size].copy_from(text.bytes)
  bytes[n - 1] = u8(text.size)
  bytes
}

// What's inside a cell's quotes, which must also be all of the bare cell.
fn Cell.inside(self) -> [u8; 32] {
  inside = @quoted.slice(1, @quoted.size - 1) else panic("it's in quotes")
  if @bare is some(bare) and bare != inside { [unfit; 32] } else { piece<32>(inside) }
}

// The names of one kind of row. `cells` has those whose pieces are unfit, by row.
type Names { kind: Str, pieces: List<[u8; 32]>, least_styles: List<u8>, cells: Map<Size, Cell> }

fn Names.new(kind: Str, names: [Text]) -> Names {
  var found = Names { kind, pieces: [], least_styles: [], cells: Map() }
  for row, cell in take parallel.map(names, name => Cell(name)) {
    found.pieces.push(cell.inside())
    found.least_styles.push(u8(cell.bare is none))
    if found.pieces[row][31] == unfit { found.cells[row] = cell }
  }

  found
}

// What's the same for every trait.
pub type Sheet { varieties: Names, blocks: Names, years: Names }

pub fn Sheet.new(field_book: Trial) -> Sheet {
  Sheet {
    varieties: Names("variety", field_book.varieties),
    blocks: Names("block", field_book.blocks),
    years: Names("year", field_book.years),
  }
}

pub fn Sheet.add_trait(self, name: Str, found: Estimates, edit page: Page) {
  cell = Cell(name)
  Rows(cell, found, @varieties, found.merits.columns()).add_to(edit page)
  for (names, levels) in [(@blocks, found.blocks[..]), (@years, found.years[..])] {
    plots = levels.map(level => u32(level.plots))
    effects = levels.map(level => level.effect else F64.nan())
    reliabilities = List.filled(levels.size, F64.nan())
    Rows(cell, found, names, (plots, effects, reliabilities)).add_to(edit page)
  }
}

// One trait's rows of one kind. An effect or a reliability that's NaN is left blank.
type Rows {
  starts: [Text; 2],  // in each style, up to the inside of the name
  least_style: u8,
  average: F64,
  notation: Notation,
  names: read Names,
  plots: [u32],
  effects: [F64],
  reliabilities: [F64],
}

fn Rows.new(
  trait_cell: Cell,
  found: Estimates,
  names: Names,
  columns: ([u32], [F64], [F64]),
) -> Rows {
  Rows {
    starts: ["{trait_cell.bare else ""},{names.kind},", "{trait_cell.quoted},\"{names.kind}\",\""],
    least_style: u8(trait_cell.bare is none),
    average: found.average,
    notation: Notation(found.plot_spread),
    names,
    plots: columns.0,
    effects: columns.1,
    reliabilities: columns.2,
  }
}

fn Rows.add_to(self, edit page: Page) {
  var row = 0
  if @notation is :places(places) and @starts[1].size < 64 {
    (pattern, starts) = (Pattern(places), [piece<64>(@starts[0]), piece<64>(@starts[1])])
    while row + width <= @plots.size {
      page.bytes.grow_to(page.size + 16 * width * row_room, 0)
      (end, size) = @write_eights(row, starts, pattern, edit page.bytes, page.size)
      page.size = size
      if end == row {
        for at in row..row + width { @add_row(at, edit page) }
      }

      row = if end == row { row + width } else { end }
    }
  }

  for at in row..@plots.size { @add_row(at, edit page) }
}

// Writes any row, more slowly.
fn Rows.add_row(self, row: Size, edit page: Page) {
  (effect, reliability) = (@effects[row], @reliabilities[row])
  difference = if effect.is_nan() { "" } else { @notation.show(effect) }
  expected = if effect.is_nan() { "" } else { @notation.show(@average + effect) }
  percent = if reliability.is_nan() { "" } else { "{as_percent(reliability)}%" }
  has_minus = difference.starts_with("-") or expected.starts_with("-")
  style = Int(@least_style | @names.least_styles[row] | u8(has_minus))
  page.add(@starts[style])
  name = @names.pieces[row]
  if name[31] != unfit {
    page.add(name[..name[31]])
  } else {
    cell = @names.cells.get(row) else panic("an unfit name has its cell")
    page.add(
      if style == 0 {
        (cell.bare else "").bytes
      } else {
        cell.quoted.bytes[1..cell.quoted.size - 1]
      }
    )
  }

  (comma, end) = (commas[style], line_ends[style])
  page.add("{comma}{@plots[row]}{comma}{difference}{comma}{expected}{comma}{percent}{end}")
}

fn in_both_styles(text: fn(Size) -> Text) -> [[u8; 16]; 2] {
  [piece<16>(text(0)), piece<16>(text(1))]
}

// Each of these is in both styles. The last ending is for a row with no reliability.
const commas: [Text; 2] = [",", "\",\""]
const line_ends: [Text; 2] = ["\n", "\"\n"]
const comma_pieces = [piece<4>(commas[0]), piece<4>(commas[1])]

const plots_pieces = List.filled_by(1024, plots => {
  in_both_styles(style => "{commas[style]}{plots}{commas[style]}")
})

const endings = List.filled_by(102, n => {
  percent = if n <= 100 { "{n}%" } else { "" }
  in_both_styles(style => "{commas[style]}{percent}{line_ends[style]}")
})

// The most that's stored for a row.
const row_room = 64 + 32 + 16 + 16 + 4 + 16 + 16

// Writes eight rows at a time at `out[size..]`, while there's room for them and they're all usual.
// Returns the next row, and the new size.
simd fn Rows.write_eights(
  self,
  first_row: Size,
  starts: [[u8; 64]; 2],
  pattern: Pattern,
  edit out: [u8],
  size: Size,
) -> (Size, Size) {
  var row = first_row, done = size
  while row + width <= @plots.size and done + width * row_room <= out.size {
    (effects, reliabilities) = (@effects[row..row + width], @reliabilities[row..row + width])
    var effect = zeros, hundreds = zeros, percents = [u64(0); width], styles = [u64(0); width]
    for k in 0..width { effect[k] = effects[k] }
    for k in 0..width {
      hundreds[k] = if reliabilities[k].is_nan() { 101.0 } else { 100.0 * reliabilities[k] }
    }

    for k in 0..width { percents[k] = digits.nearest(hundreds[k]) }
    differences = pattern.write(effect)
    expected = pattern.write(plus(effect, [@average; width]))
    unusual = lane_set(k => {
      (if effect[k].is_nan() { 1 } else { min(differences.size[k], expected.size[k]) }) == 0
    })

    if unusual | lane_set(k => digits.is_near_tie(hundreds[k])) != 0 { break }
    for k in 0..width {
      styles[k] = differences.minus[k] | expected.minus[k] | u64(@least_style)
    }

    (plots, names) = (@plots[row..row + width], @names.pieces[row..row + width])
    least_styles = @names.least_styles[row..row + width]
    edit eight = out[done..done + width * row_room]
    var at = 0
    for k in 0..width {
      if plots[k] >= plots_pieces.size or names[k][31] == unfit { return (row, done) }
      style = Int((styles[k] | u64(least_styles[k])) & 1)
      edit line = eight[at..at + row_room]
      var used = put(edit line, 0, starts[style])
      used = put(edit line, used, names[k])
      used = put(edit line, used, plots_pieces[plots[k]][style])
      used = put_text(edit line, used, differences, k)
      used = put(edit line, used, comma_pieces[style])
      used = put_text(edit line, used, expected, k)
      at += put(edit line, used, endings[percents[k]][style])
    }

    (row, done) = (row + width, done + at)
  }

  (row, done)
}

// Each of these stores a piece at `at`, and returns where it ends. Every size is below its mask,
// which only shows the compiler that the row has room.

inline fn put<n>(edit out: [u8], at: Size, text: [u8; n]) -> Size {
  out[at..at + n].copy_from(text)
  at + (Int(text[n - 1]) & (n - 1))
}

inline fn put_text(edit out: [u8], at: Size, texts: Texts, k: Size) -> Size {
  out.store_le64(at, texts.first[k])
  out.store_le64(at + 8, texts.second[k])
  at + Int(texts.size[k] & 15)
}
