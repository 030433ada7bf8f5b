// Makes long output on all cores, a piece at a time, and writes the pieces in order.
//
// `cores.fold` would do the same, but with a new buffer for each piece. Here each core has its own
// few, which stay in its cache, and that takes a quarter less time.
import cores
import tasks
import ./buffers { Buffer }

const buffers_per_core = 3

data Piece { number: Size, core: Size, buffer: Buffer }
type Job = fill(Piece) | stop

// The pieces before `written` are done with, and those from `started` on haven't been handed out.
type Schedule {
  count: Size,
  started: Size = 0,
  written: Size = 0,
  filled: List<Piece?>,       // Those that await their turn, by their number modulo this size.
  spare: List<List<Buffer>>,  // By core.
  is_anyone_waiting: Bool = false,
}

const buffer_freed = tasks.Notify.new()

locked port Jobs = Schedule { next_job, finish_filling, finish_writing }

// Returns none if the core has to wait for one of its buffers.
fn Schedule.next_job(edit self, core: Size) -> Job? {
  if @started == @count { return :stop }
  buffer = @spare[core].pop() else {
    @is_anyone_waiting = true
    return none
  }

  @started += 1
  :fill(Piece { number: @started - 1, core, buffer })
}

// Gives the piece back if it's the next to be written.
fn Schedule.finish_filling(edit self, take piece: Piece) -> Piece? {
  if piece.number == @written { return piece }
  place = piece.number % @filled.size
  @filled[place] = piece
  none
}

// Returns the next piece to write, if it's been filled.
fn Schedule.finish_writing(edit self, take piece: Piece) -> Piece? {
  @spare[piece.core].push(take piece.buffer)
  if replace(edit @is_anyone_waiting, false) { buffer_freed.wake_all() }
  @written += 1
  @filled[@written % @filled.size].take()
}

// Calls `fill` with an empty buffer for each number below `count`, and `write` with each result.
// Only one call of `write` runs at a time, and none follows one that failed.
pub fn write_in_order<E: Copy>(
  count: Size,
  fill: pure fn(Size, edit Buffer),
  write: concurrent fn([u8]) fails E,
) {
  core_count = count.clamp(1, cores.count())
  with Jobs = Schedule {
    count,
    filled: List.filled(core_count * buffers_per_core, none),
    spare: List.filled(core_count, List.filled(buffers_per_core, Buffer())),
  } {
    cores.each(core_count, core => {
      loop {
        :ok(:fill(next)) = buffer_freed.wait_for_item(() => Jobs.next_job(core)) else return
        var piece = next
        piece.buffer.clear()
        fill(piece.number, edit piece.buffer)

        // Whichever core fills the piece that's due also writes those that were waiting for it.
        var due = Jobs.finish_filling(piece)
        while take due is some(ready) {
          write(ready.buffer.contents())
          due = Jobs.finish_writing(ready)
        }
      }
    })
  }
}
