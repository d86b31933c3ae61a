// The plain reader, which takes a trial's whole text. It reads whatever the quick reader
// (source.stet and scan.stet) gives up on, so it's the one that reports every mistake in a row.
import csv
import parallel
import csv/split
import ./header { Header }
import ./measurements { Writer }
import ./row_rules { Labels, Rows, read_row }
import ./sheet { Mistake }
import ./trial { Builder, Trial }

// Whole rows of the file, which one core reads.
type Piece { text: Str, lines_before: Int }

fn split_into_pieces(text: Str, piece_bytes: Size) -> List<Piece> {
  var pieces = List<Piece>(), from = 0, lines_before = 0
  for to in split.split_offsets(text.bytes, piece_bytes) + [text.size] {
    piece = text.slice(from, to) else panic("pieces end where lines do")
    pieces.push(Piece { text: piece, lines_before })
    lines_before += piece.bytes.count(byte => byte == '\n')
    from = to
  }

  pieces
}

// Returns the piece's rows, apart from the header. Blank lines may come before that, so it isn't
// always in the first piece.
fn parse_piece(piece: Piece, header: Header, kept: [Size]) -> Rows {
  var reader = csv.reader(piece.text, ','), labels = List<Labels>(), writer = Writer(kept.size)
  loop {
    has_row = sheet.next_row(edit reader) catch mistake {
      fail Mistake { ..mistake, line: piece.lines_before + mistake.line }
    }

    if not has_row { return Rows { labels, measurements: writer.finish() } }
    line = piece.lines_before + reader.line
    if line > header.line {
      labels.push(read_row(header, reader.row, line, kept, edit writer))
    }
  }
}

// Checks the whole text, and keeps the traits at the positions `kept` among the header's.
pub fn parse_kept(text: Str, header: Header, kept: [Size], piece_bytes: Size = 1 << 18) -> Trial {
  pieces = split_into_pieces(text, piece_bytes)
  var builder = Builder()
  for rows in take parallel.map(pieces, piece => parse_piece(piece, header, kept)) {
    builder.add(rows)
  }

  builder.finish(header, kept)
}
