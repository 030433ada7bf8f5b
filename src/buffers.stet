// Output that's being put together in memory.

// It keeps its memory when it's cleared, and that memory can be written to in any order.
pub type Buffer { bytes: List<u8> = [], size: Size = 0 } where size <= bytes.size

pub fn Buffer.new() -> Buffer { Buffer {} }
pub fn Buffer.contents(self) -> [u8] { @bytes[..@size] }
pub fn Buffer.clear(edit self) { @size = 0 }

pub fn Buffer.add(edit self, more: [u8]) {
  @bytes.grow_to(@size + more.size, 0)
  @bytes[@size..@size + more.size].copy_from(more)
  @size += more.size
}
