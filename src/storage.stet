// Keeps what has been learned, the transfers and the state of the vans from one run to the next.
import bytes { Bytes }
import crc
import io
import ./demand { Demand }
import ./ledger { Ledger }
import ./monitor { Monitor }

// Little is lost with a few minutes of learning. A change to a transfer or a van is saved at once.
const save_interval = 5m
const retry_interval = 10s

// The counts aren't saved, since they'd be old by the next run.
data Saved { demand: Demand, ledger: Ledger }

Saved is Bytes { is_saved = true }

// A file has this mark, the CRC-32 of the rest, and then the Saved. Files from before there was a
// checksum have just the Saved.
const mark = "outlook\n"

pub data Damaged {}

// Decides when to save. `ledger` is as it was at the last attempt.
pub type Autosave { ledger: Ledger, due: MonotonicTime, pub readonly problem: Text? = none }

fn file_in(folder: Path) -> Path { "{folder}/outlook.bin" }

// Creates the folder, and keeps other runs out of it until the result is dropped.
pub fn reserve(folder: Path) -> io.Lock {
  io.make_folders(folder)
  io.lock("{folder}/", 0s)
}

pub fn load(folder: Path) -> Monitor {
  contents = io.read(file_in(folder)) catch io.Error { reason: :missing, .. } {
    return Monitor.new()
  }

  saved = decode(contents) else fail Damaged {}
  Monitor.new(saved.demand, saved.ledger)
}

pub fn save(folder: Path, watch: Monitor) {
  io.save(file_in(folder), encode(Saved { demand: watch.demand, ledger: watch.ledger }))
}

fn encode(saved: Saved) -> List<u8> {
  body = bytes.encode(saved)
  concat([mark, crc.crc32(0, body).be_bytes(), body])
}

fn decode(contents: [u8]) -> Saved? {
  marked = contents.strip_prefix(mark) else return bytes.try_decode<Saved>(contents)
  body = try marked.slice(4, marked.size)
  if marked.be32(0) != crc.crc32(0, body) { return none }
  bytes.try_decode<Saved>(body)
}

pub fn Autosave.new(watch: Monitor) -> Autosave {
  Autosave { ledger: watch.ledger, due: Clock.monotonic() + save_interval }
}

// The dispatcher still needs the screen if the disk is full, so a failure is only noted.
pub fn Autosave.run_if_due(edit self, folder: Path, watch: Monitor) {
  now = Clock.monotonic()
  if now < @due and watch.ledger == @ledger { return }
  self = Autosave { ledger: watch.ledger, due: now + save_interval }
  save(folder, watch) catch e {
    @problem = "{e.reason}"
    @due = now + retry_interval
  }
}
