// Reads a trial's file a piece at a time on all cores, without ever holding the whole of it.
import cores
import io
import system
import ./header { Header }
import ./numbers { window }
import ./plain_reader
import ./row_rules { Rows }
import ./scan { Scanner }
import ./trial { Builder, Trial }

// A pipe can only be read once, and in order, so its text is held whole.
type Content = file(io.File, system.Stat) | text(Text)

// Fills `into` from this offset, unless the content ends first. Returns the number of bytes.
fn Content.read_at(self, at: Size, edit into: [u8]) -> Size {
  match self {
    :file(file, _) => file.read_at(at, edit into)
    :text(text) => {
      bytes = text.bytes[min(at, text.size)..].first_items(into.size)
      into[..bytes.size].copy_from(bytes)
      bytes.size
    }
  }
}

fn Content.has_changed(self) -> Bool { self is :file(file, opened) and file.stat() != opened }

// A trial of which only the header has been looked at.
pub type Source {
  content: Content,
  size: Size,
  pub readonly header: Header,
  // Where the second line starts, if the first is the whole header.
  body: Size?,
}

// Fails with a `Mistake` in the header, or with an `io.Error`.
pub fn Source.open(path: Path) -> Source {
  (open_plain_file(path) catch _ { none }) else Source.of_text(io.read_text(path))
}

fn open_plain_file(path: Path) -> Source? {
  stat = try io.stat(path)
  if stat.kind != :file { return none }
  file = io.open(path)
  var start = List<u8>()
  while not start.has('\n') {
    if not file.read_more(start.size, edit start) { return none }
  }

  (header, body) = try first_line_as_header(start)
  if body > stat.size { return none }
  Source { content: :file(file, stat), size: stat.size, header, body }
}

fn first_line_as_header(bytes: [u8]) -> (Header, Size)? {
  size = 1 + try bytes.find('\n')
  header = Header.parse(try bytes[..size].utf8()) catch _ { return none }
  (header, size)
}

fn Source.of_text(take text: Text) -> Source {
  (header, body) = (Header.parse(text), first_line_as_header(text.bytes)?.1)
  size = text.size
  Source { content: :text(text), size, header, body }
}

// Checks the whole trial, and keeps the traits at the positions `kept` among the header's.
pub fn Source.read(take self, kept: [Size]) -> Trial {
  claim if succeeds { trial.has_traits(result, old @header, kept) }

  if @scan(kept) is some(found) and not @content.has_changed() { return found }
  text = match take @content {
    :file(file, _) => {
      text = file.read_all().into_text() else fail file.error(:not_utf8)
      if Header.parse(text) != @header { fail file.error(:changed) }
      text
    }
    :text(text) => text
  }

  plain_reader.parse_kept(text, @header, kept)
}

type GaveUp {}

// Returns none if there's anything wrong, and leaves it to the plain reader to say what.
fn Source.scan(self, kept: [Size], piece_bytes: Size = 1 << 21) -> Trial? {
  body = try @body
  starts = List.filled_by((@size - body).ceil_div(piece_bytes), piece => body + piece * piece_bytes)
  {
    builder = cores.fold(
      starts,
      :in_order,
      Builder(),
      start => @scan_piece(kept, start, min(start + piece_bytes, @size), piece_bytes / 8 + 1),
      (edit builder, take rows) => builder.add(rows) catch _ { fail GaveUp {} },
    )

    builder.finish(@header, kept)
  } catch _ {
    none
  }
}

// Scans the lines that start from offset `from` up to `to`. It reads a little at a time, so that
// the bytes are still in the cache when they're scanned.
fn Source.scan_piece(self, kept: [Size], from: Size, to: Size, read_bytes: Size) -> Rows {
  // The line that's under way belongs to the piece before, even if only its LF is left.
  var scanner = Scanner(@header, kept), is_first = true

  // The buffer has `size` bytes from `offset` on, with a window to spare on either side.
  var buffer = List<u8>(), offset = from - 1, size = 0
  while offset < to {
    wanted = min(read_bytes, max(to - offset, 4096)) + size
    buffer.grow_to(window + size + wanted + window + 1, 0)
    added = @content.read_at(offset + size, edit buffer[window + size..][..wanted])
    size += added

    var at = 0
    while at < size and offset + at < to {
      var end = at + buffer[window + at..window + size].find_or_end('\n')
      if end == size and added == wanted and not is_first { break }
      next = min(end + 1, size)
      if is_first {
        is_first = end == size
      } else {
        if at < end < size and buffer[window + end - 1] == '\r' { end -= 1 }
        buffer[window + end] = ','
        if not scanner.add(buffer, window + at, window + end, offset + at) { fail GaveUp {} }
      }

      at = next
    }

    if added < wanted { break }
    buffer.copy_items(window + at, window, size - at)
    (offset, size) = (offset + at, size - at)
  }

  scanner.finish()
}
