// Makes long output on all cores, a piece at a time, and writes the pieces in order.
//
// `cores.fold` would do the same, but with a new buffer for each piece. Here each core has its own
// few, which stay in its cache, and that takes a quarter less time.
import cores
import tasks
import ./buffers { Buffer }

const buffers_per_core = 3

data Piece { number: Size, core: Size, buffer: Buffer }
type Job = fill(Piece) | stop

// The pieces before `written` are done with, and those from `started` on haven't been handed out.
type Schedule {
  count: Size,
  started: Size = 0,
  written: Size = 0,
  filled: List<Piece?>,       // Those that await their turn, by their number modulo this size.
  spare: List<List<Buffer>>,  // By core.
  is_waiting: List<Bool>,
}
  claim @started <= @count

const buffers_freed = tasks.Notify.new()

locked port Jobs = Schedule { next_job, finish_filling, finish_writing, take_buffers }

// Returns none if the core has to wait for its buffers.
fn Schedule.next_job(edit self, core: Size) -> Job? {
  // Each number is handed out once, and no core stops before they all have been.
  claim @started == old @started + Int(result is some(:fill(_))) and @written == old @written
  claim if result is some(:fill(piece)) { piece.number == old @started and piece.number < @count }
  claim if result is some(:stop) { @started == @count }

  if @started == @count { return :stop }
  buffer = @spare[core].pop() else {
    @is_waiting[core] = true
    return none
  }

  @started += 1
  :fill(Piece { number: @started - 1, core, buffer })
}

// Gives the piece back if it's the next to be written.
fn Schedule.finish_filling(edit self, take piece: Piece) -> Piece? {
  claim @written == old @written
  claim if result is some(due) { identical(due, piece) and due.number == @written }

  if piece.number == @written { return piece }
  place = piece.number % @filled.size
  if @filled[place] is not none { panic("there's a place for each buffer") }
  @filled[place] = piece
  none
}

// Returns the next piece to write, if it's been filled.
fn Schedule.finish_writing(edit self, take piece: Piece) -> Piece? {
  require piece.number == @written
  claim @written == old @written + 1
  claim if result is some(due) { due.number == @written }

  core = piece.core
  @spare[core].push(take piece.buffer)

  // A wake holds up the output, so a core sleeps until it has all of its buffers back.
  if @spare[core].size == buffers_per_core and replace(edit @is_waiting[core], false) {
    buffers_freed.derive(core).wake_all()
  }

  @written += 1
  due = try @filled[@written % @filled.size].take()
  if due.number != @written { panic("a piece waits in its own place") }
  due
}

// If a piece were lost, the output would otherwise end early without a sign.
fn Schedule.take_buffers(edit self) -> List<List<Buffer>> {
  require @written == @count

  @spare.take()
}

// It keeps each core's buffers from one call to the next.
pub type Writer { buffers: List<List<Buffer>> }

pub fn Writer.new() -> Writer {
  Writer { buffers: List.filled(cores.count(), List.filled(buffers_per_core, Buffer())) }
}

// Calls `fill` with an empty buffer for each number below `count`, and `write` with each result.
// Only one call of `write` runs at a time, and none follows one that failed. The Writer can't be
// used after that.
pub fn Writer.write_in_order<E: Copy>(
  edit self,
  count: Size,
  fill: pure fn(Size, edit Buffer),
  write: concurrent fn([u8]) fails E,
) {
  @write_beside_chores(count, fill, write, 0, _ => {})
}

// How many chores can run at once, while one core keeps the output going.
pub fn most_chores() -> Size { max(1, cores.count() - 1) }

// The same, but the other cores first call `chore` once with each number below `chore_count`.
pub fn Writer.write_beside_chores<E: Copy>(
  edit self,
  count: Size,
  fill: pure fn(Size, edit Buffer),
  write: concurrent fn([u8]) fails E,
  chore_count: Size,
  chore: concurrent fn(Size),
) {
  core_count = max(count, chore_count + 1).clamp(1, cores.count())
  with Jobs = Schedule {
    count,
    filled: List.filled(core_count * buffers_per_core, none),
    spare: @buffers.take(),
    is_waiting: List.filled(core_count, false),
  } {
    cores.each(core_count, core => {
      for number in 0..chore_count {
        if (number + 1) % core_count == core { chore(number) }
      }

      loop {
        :ok(:fill(next)) =
          buffers_freed.derive(core).wait_for_item(() => Jobs.next_job(core)) else return
        var piece = next
        piece.buffer.clear()
        fill(piece.number, edit piece.buffer)

        // Whichever core fills the piece that's due also writes those that were waiting for it.
        var due = Jobs.finish_filling(piece)
        while take due is some(ready) {
          write(ready.buffer.contents())
          due = Jobs.finish_writing(ready)
        }
      }
    })

    @buffers = Jobs.take_buffers()
  }
}
