// Bytes on their way to standard output, in memory that's used again.

// The list is never cleared, and only its first `size` bytes count.
pub type Page { bytes: List<u8> = [], size: Size = 0 }

pub fn Page.new() -> Page { Page {} }

pub fn Page.text(self) -> [u8] { @bytes[..@size] }

pub fn Page.clear(edit self) { @size = 0 }

pub fn Page.add(edit self, text: [u8]) {
  @bytes.grow_to(@size + text.size, 0)
  @bytes[@size..@size + text.size].copy_from(text)
  @size += text.size
}

// Returns at least `least` bytes after the text, to write in place. They count once they're kept.
pub fn Page.room(edit self, least: Size) -> edit [u8] {
  @bytes.grow_to(@size + least, 0)
  @bytes[@size..]
}

pub fn Page.keep(edit self, written: Size) { @size += written }
