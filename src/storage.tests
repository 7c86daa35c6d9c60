import codec
import system { FakeDisk }
import ./samples { desk_at_eight, eight_am }

with Fs, Disk, FileInfo, FileControl = FakeDisk.new()

fn load_bytes(contents: [u8]) -> Monitor {
  io.save(file_in("."), contents)
  load(".")
}

test "a saved file reads back, but not with any bit flipped or its end cut off" {
  var state = desk_at_eight()
  state.accept(eight_am)
  save(".", state.watch.value)
  whole = io.read(file_in("."))
  expect load_bytes(whole).ledger == state.watch.ledger
  for at in 0..whole.size {
    expect load_bytes(whole[..at]) fails Damaged {}
    for bit in 0..8 {
      var damaged = copy whole
      damaged[at] ^= u8(1) << bit
      expect load_bytes(damaged) fails Damaged {}
    }
  }
}

test "a file that an earlier build saved still loads" {
  hex = """
    827b7af0f281fd7360837f1097170ba501a1053f07766bdd99dac290c31e81ba445a84640601860b045f21df
    30eec299f604fba102ad427ae21e00c0325a846406863b044b077d1513274767dac2010200000112e0445175
    6179e044517561791e8100087e8464060a860b045f21df30eec299f604fba102ad427ae21e00c0325a846406
    863b044b077d1513274767dac2011400000100e04448696c6ce04448696c6c1e8146cba184640660
    """
  watch = load_bytes(codec.from_hex(hex.replace("\n", "")) else panic("it's hex"))
  expect watch.ledger.open.map(job => "{job.bikes} to {job.delivery.name}") == ["10 to Hill"]
}
