// Looks after one of a run's files, from when it's created until it's confirmed or removed.
//
// A `Draft` writes the file under a temporary name, and gives it its own once it's durable. A
// `WrittenFile` recognizes it later, to confirm that nobody has changed it, or to remove it without
// touching anyone else's.
//
// A draft keeps the disk busy while it's still being made. Left to itself, the system would hold
// all of the file in memory until its one sync, and then the processor would wait for the disk as
// the disk had waited for it.
import io
import queue
import tasks

// A file that only gets its name once all of it is durable.
pub type Draft { file: io.File, folder: read io.Folder, name: Text }

// Returns what a file is called until it's finished.
fn draft_name(name: Str) -> Text { "{name}.part" }

pub fn Draft.new(folder: io.Folder, name: Str) -> Draft {
  Draft { file: folder.create_new(draft_name(name), replacing: none), folder, name }
}

// Fails if the name has been taken meanwhile. The name isn't durable until its folder is synced.
pub fn Draft.finish(self) {
  claim before io.Folder.rename_new(_) { io.File.sync returned _ }

  @file.sync()
  @folder.rename_new(draft_name(@name), @name, durable: false)
}

// Tells a draft's file, as it was last written, from any other that has one of its names.
pub type WrittenFile { pub readonly name: Text, pub readonly stat: io.Stat }

pub fn Draft.as_written(self) -> WrittenFile { WrittenFile { name: @name, stat: @file.stat() } }

pub type Altered { pub readonly path: Text }

// Fails if the finished file is missing, or if somebody has replaced or edited it.
pub fn WrittenFile.confirm_in(self, folder: io.Folder) {
  found = folder.stat(@name) else fail folder.error(@name, :missing)
  if found != @stat { fail Altered { path: folder.name_of(@name) } }
}

// Leaves a file that somebody has replaced or edited. After a failed rename it may have both names.
pub fn WrittenFile.remove_from(self, folder: io.Folder) {
  for name in [copy @name, draft_name(@name)] {
    if folder.stat(name) != @stat { continue }

    // A durable removal opens the folder again, so it works even after a sync has failed. With no
    // file to spare for that, the folder that's already open has to do.
    folder.remove(name) catch io.Error { reason: :too_many, .. } {
      folder.remove(name, durable: false)
      folder.sync()
    }
  }
}

// `chunk_bytes` is the size of a write. The system caches a file most cheaply if writes are
// aligned.
pub data Pace { chunk_bytes: ByteCount = 64 << 10, bytes_per_sync: ByteCount = 16 << 20 }

pub type ByteCount = Int where 1 <= it <= 1 << 30

// The task that syncs shares a core with the one that writes, and gets a turn at least this often.
const bytes_per_turn = 1 << 20

// Writes the pieces that `produce` passes to its function. Meanwhile it finishes `previous`, so
// that the processor doesn't have to wait for that.
pub fn Draft.fill<E>(
  self,
  previous: Draft?,
  pace: Pace = Pace {},
  produce: fn(fn([u8]) fails io.Error) fails E | io.Error,
) {
  // One request is enough to have waiting, since a sync covers all that was written before it.
  queue.Queue<Size>.new(1).with_handle(sync_requests => {
    _ = tasks.all(
      () => {
        var writer = Writer { file: @file, chunk_bytes: pace.chunk_bytes }, requested = 0
        produce(
          piece => for part in piece.chunks(bytes_per_turn) {
            writer.add(part)
            if writer.written - requested >= pace.bytes_per_sync {
              requested = writer.written
              _ = queue.try_put(sync_requests, writer.written)
            }

            if not tasks.yield_now() { fail @file.error(:canceled) }
          }
        )

        writer.end()
        queue.close(sync_requests)
      },
      () => {
        if previous is some(draft) { draft.finish() }
        while queue.pop(sync_requests) is :ok(_) { @file.sync() }
      },
    )
  })
}

// `held` is the start of the chunk that comes after the `written` bytes.
type Writer { file: read io.File, chunk_bytes: ByteCount, written: Size = 0, held: List<u8> = [] }

fn Writer.add(edit self, piece: [u8]) {
  spec start = old @written
  spec bytes = old @held + piece
  require @held.size < @chunk_bytes

  // Each byte is written where it belongs, unless it's a zero or is held for later.
  claim before io.File.write_at(_, at, data) { appears_at(bytes, data, at - start) }
  claim if succeeds {
    is_written(bytes, start, @written) and @held == bytes[@written - start..]
  }

  claim if succeeds { @held.size < @chunk_bytes }

  var rest = piece
  while not rest.is_empty() {
    invariant is_written(bytes, start, @written) and @held + rest == bytes[@written - start..]

    next = rest.first_items(@chunk_bytes - @held.size)
    rest = rest[next.size..]
    if next.size == @chunk_bytes {
      @write_chunk(next)
    } else {
      @held.extend(next)
      if @held.size < @chunk_bytes { return }
      @write_chunk(@held)
      @held.clear()
    }

    @written += @chunk_bytes
  }
}

// Whether `bytes`, which belong at `start`, have all been written up to `end`, apart from zeros.
spec fn is_written(bytes: [u8], start: Int, end: Int) -> Bool {
  start <= end <= start + bytes.size and every i in start..end {
    bytes[i - start] == 0
      or any io.File.write_at(_, at, data) returned _ { at <= i < at + data.size }
  }
}

// What's never written reads as zeros, so paper that has no ink costs the disk nothing.
fn Writer.write_chunk(self, chunk: [u8]) {
  if has_nonzero(chunk) { @file.write_at(@written, chunk) }
}

simd fn has_nonzero(bytes: [u8]) -> Bool {
  claim result == any byte in bytes { byte != 0 }

  for byte in bytes {
    if byte != 0 { return true }
  }

  false
}

fn Writer.end(self) {
  // What's held is written, and the file gets its whole size even if it ends with a hole.
  claim if succeeds and @held.is_empty() { io.File.resize(size: @written) returned _ }
  claim if succeeds and not @held.is_empty() {
    io.File.write_at(at: @written, data: @held) returned _
  }

  if @held.is_empty() { @file.resize(@written) } else { @file.write_at(@written, @held) }
}
