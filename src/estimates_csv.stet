// Writes the rows of `estimates --csv` straight to bytes. There are millions of them, and each must
// come out exactly as `tables.render` would write it. That puts every cell of a row in quotes if
// any starts with a minus, or is a name that a spreadsheet could misread. So each piece of a row is
// kept in two styles, bare and quoted, which are numbered 0 and 1.
import parallel
import ./digits { Pattern, Texts }
import ./lanes { lane_set, plus, width, zeros }
import ./results { Estimates, FieldEffect, as_percent }
import ./tables { Notation, render }
import ./trial { Trial }

// Text is copied in blocks of this size, and the next piece overwrites whatever was too much.
const block = 32

// Bytes on their way out. The list is never cleared, and only its first `size` bytes count.
pub type Page { bytes: List<u8> = [], size: Size = 0 }

pub fn Page.new() -> Page { Page {} }

pub fn Page.text(self) -> [u8] { @bytes[..@size] }

pub fn Page.clear(edit self) { @size = 0 }

pub fn Page.add(edit self, text: [u8]) {
  @bytes.grow_to(@size + text.size, 0)
  @bytes[@size..@size + text.size].copy_from(text)
  @size += text.size
}

// A name as a cell, in each style. It has no bare one if it puts its whole row in quotes.
data Cell { bare: Text?, quoted: Text }

fn Cell.new(name: Str) -> Cell {
  bare = render([[name, "1"]], [], :csv).strip_suffix(",1\n").map(cell => Text(cell))
  if bare == name { return Cell { bare, quoted: "\"{name}\"" } }
  Cell { bare, quoted: render([[name, "-1"]], [], :csv).trim_suffix(",\"-1\"\n") }
}

// The names of one kind of row. Piece 2 * row + style of `bytes` is a name and what follows it, up
// to the digits of the next cell.
type Names { kind: Str, least_styles: List<u8>, bytes: List<u8>, ends: List<Size>, longest: Size }

fn Names.new(kind: Str, names: [Text]) -> Names {
  cells = parallel.map(names, name => Cell(name))
  var bytes = List<u8>(), ends: List<Size> = [0], longest = 0
  for cell in cells {
    for (name, next) in [(cell.bare else "", ","), (cell.quoted, ",\"")] {
      bytes.extend(name)
      bytes.extend(next)
      ends.push(bytes.size)
      longest = max(longest, name.size + next.size)
    }
  }

  bytes.grow_by(block, 0)
  Names { kind, least_styles: cells.map(cell => u8(cell.bare is none)), bytes, ends, longest }
}

// What's the same for every trait.
pub type Sheet { varieties: Names, blocks: Names, years: Names }

pub fn Sheet.new(field_book: Trial) -> Sheet {
  Sheet {
    varieties: Names("variety", field_book.varieties),
    blocks: Names("block", field_book.blocks),
    years: Names("year", field_book.years),
  }
}

pub fn Sheet.add_trait(self, name: Str, found: Estimates, edit page: Page) {
  cell = Cell(name)
  Rows(cell, found, @varieties, found.merits.columns()).add_to(edit page)
  for (names, levels) in [(@blocks, found.blocks[..]), (@years, found.years[..])] {
    plots = levels.map(level => u32(level.plots))
    effects = levels.map(level => level.effect else F64.nan())
    reliabilities = List.filled(levels.size, F64.nan())
    Rows(cell, found, names, (plots, effects, reliabilities)).add_to(edit page)
  }
}

// One trait's rows of one kind. An effect or a reliability that's NaN is left blank.
type Rows {
  starts: [List<u8>; 2],  // the first two cells in each style, with a block to spare
  least_style: u8,
  average: F64,
  notation: Notation,
  names: read Names,
  plots: [u32],
  effects: [F64],
  reliabilities: [F64],
}

fn Rows.new(
  trait_cell: Cell,
  found: Estimates,
  names: Names,
  columns: ([u32], [F64], [F64]),
) -> Rows {
  spare = [u8(0); block]
  Rows {
    starts: [
      concat(["{trait_cell.bare else ""},{names.kind},", spare]),
      concat(["{trait_cell.quoted},\"{names.kind}\",", spare]),
    ],
    least_style: u8(trait_cell.bare is none),
    average: found.average,
    notation: Notation(found.plot_spread),
    names,
    plots: columns.0,
    effects: columns.1,
    reliabilities: columns.2,
  }
}

fn Rows.add_to(self, edit page: Page) {
  var row = 0
  if @notation is :places(places) {
    pattern = Pattern(places)
    while row + width <= @plots.size {
      page.bytes.grow_to(page.size + 16 * @room(), 0)
      (end, size) = @write_eights(row, pattern, edit page.bytes, page.size)
      page.size = size
      if end == row {
        for at in row..row + width { @add_row(at, edit page) }
      }

      row = if end == row { row + width } else { end }
    }
  }

  for at in row..@plots.size { @add_row(at, edit page) }
}

// Writes any row, more slowly.
fn Rows.add_row(self, row: Size, edit page: Page) {
  (effect, reliability) = (@effects[row], @reliabilities[row])
  difference = if effect.is_nan() { "" } else { @notation.show(effect) }
  expected = if effect.is_nan() { "" } else { @notation.show(@average + effect) }
  percent = if reliability.is_nan() { "" } else { "{as_percent(reliability)}%" }
  has_minus = difference.starts_with("-") or expected.starts_with("-")
  style = Int(@least_style | @names.least_styles[row] | u8(has_minus))
  (comma, end) = if style == 0 { (",", "\n") } else { ("\",\"", "\"\n") }
  page.add(@starts[style][..@starts[style].size - block])
  page.add(@names.bytes[@names.ends[2 * row + style]..@names.ends[2 * row + style + 1]])
  page.add("{@plots[row]}{comma}{difference}{comma}{expected}{comma}{percent}{end}")
}

// Up to seven bytes, lowest first, with their number in the top byte.
fn word(text: Str) -> u64 { text.bytes.load_le64_padded() | (u64(text.size) << 56) }

// Each of these is in both styles. The last ending is for a row with no reliability.
const commas = [word(","), word("\",\"")]
const plots_words = List.filled_by(10_000, plots => [word("{plots},"), word("{plots}\",\"")])

const endings = List.filled_by(102, n => {
  percent = if n <= 100 { "{n}%" } else { "" }
  [word("{percent}\n"), word("{percent}\"\n")]
})

// The most that's stored after a row's name.
const numbers_room = 80

// The most that's stored for eight rows.
fn Rows.room(self) -> Size {
  width * (@starts[1].size + @names.longest + block + numbers_room)
}

// Writes eight rows at a time at `out[size..]`, while there's room for them and they're all usual.
// Returns the next row, and the new size.
simd fn Rows.write_eights(
  self,
  first_row: Size,
  pattern: Pattern,
  edit out: [u8],
  size: Size,
) -> (Size, Size) {
  var row = first_row, done = size
  room = @room()
  while row + width <= @plots.size and done + room <= out.size {
    (effects, reliabilities) = (@effects[row..row + width], @reliabilities[row..row + width])
    var effect = zeros, hundreds = zeros, percents = [u64(0); width], styles = [u64(0); width]
    for k in 0..width { effect[k] = effects[k] }
    for k in 0..width {
      hundreds[k] = if reliabilities[k].is_nan() { 101.0 } else { 100.0 * reliabilities[k] }
    }

    for k in 0..width { percents[k] = digits.nearest(hundreds[k]) }
    differences = pattern.write(effect)
    expected = pattern.write(plus(effect, [@average; width]))
    unusual = lane_set(k => {
      (if effect[k].is_nan() { 1 } else { min(differences.size[k], expected.size[k]) }) == 0
    })

    if unusual | lane_set(k => digits.is_near_tie(hundreds[k])) != 0 { break }
    for k in 0..width {
      styles[k] = differences.minus[k] | expected.minus[k] | u64(@least_style)
    }

    var at = done
    (plots, least_styles) = (@plots[row..row + width], @names.least_styles[row..row + width])
    ends = @names.ends[2 * row..=2 * (row + width)]
    for k in 0..width {
      if plots[k] >= plots_words.size { return (row, done) }
      style = Int((styles[k] | u64(least_styles[k])) & 1)
      (from, to) = (ends[2 * k + style], ends[2 * k + style + 1])
      at = put_blocks(edit out, at, @starts[style], @starts[style].size - block)
      at = put_blocks(edit out, at, @names.bytes[from..], to - from)
      edit rest = out[at..at + numbers_room]
      var used = put_word(edit rest, 0, plots_words[plots[k]][style])
      used = put_text(edit rest, used, differences, k)
      used = put_word(edit rest, used, commas[style])
      used = put_text(edit rest, used, expected, k)
      used = put_word(edit rest, used, commas[style])
      at += put_word(edit rest, used, endings[percents[k]][style])
    }

    (row, done) = (row + width, at)
  }

  (row, done)
}

// Each of these stores a piece at `at`, and returns where it ends.

inline fn put_blocks(edit out: [u8], at: Size, text: [u8], size: Size) -> Size {
  out[at..at + block].copy_from(text[..block])
  if size > block { out[at..at + size].copy_from(text[..size]) }
  at + size
}

inline fn put_word(edit out: [u8], at: Size, bytes: u64) -> Size {
  out.store_le64(at, bytes)
  at + Int((bytes >> 56) & 7)
}

inline fn put_text(edit out: [u8], at: Size, texts: Texts, k: Size) -> Size {
  out.store_le64(at, texts.first[k])
  out.store_le64(at + 8, texts.second[k])
  at + Int(texts.size[k] & 15)
}
