import codec
import system { FakeDisk }
import ./testing/samples { eight_am, three_shortages }

with Fs, Disk, FileInfo, FileControl = FakeDisk.new()

fn load_bytes(contents: [u8]) -> Monitor {
  io.save(file_in("."), contents)
  load(".")
}

test "a saved file reads back, but not with any bit flipped or its end cut off" {
  var state = three_shortages()
  state.act(:accept, eight_am)
  save(".", state.watch.value)
  whole = io.read(file_in("."))
  expect load_bytes(whole).ledger == state.watch.ledger
  for at in 0..whole.size {
    expect load_bytes(whole[..at]) fails Damaged {}
    for bit in 0..8 {
      var damaged = copy whole
      damaged[at] ^= u8(1) << bit
      expect load_bytes(damaged) fails Damaged {}
    }
  }
}

test "a file that an earlier build saved still loads" {
  hex = """
    827b7af0f281fd7360837f1097170ba501a1053f07766bdd99dac290c31e81ba445a84640601860b045f21df
    30eec299f604fba102ad427ae21e00c0325a846406863b044b077d1513274767dac2010200000112e0445175
    6179e044517561791e8100087e8464060a860b045f21df30eec299f604fba102ad427ae21e00c0325a846406
    863b044b077d1513274767dac2011400000100e04448696c6ce04448696c6c1e8146cba184640660
    """
  watch = load_bytes(codec.from_hex(hex.replace("\n", "")) else panic("it's hex"))
  expect watch.ledger.open.map(job => "{job.bikes} to {job.delivery.name}") == ["10 to Hill"]
}

test "a stop that was saved before stops could be marked is still confirmed by the counts" {
  hex = """
    6f75746c6f6f6b0a713b262d827b7af0f281fd7360837f1097170ba501a1053f07766bdd99dac290c31e0080
    982817650601860b045f21df30eec299f604fba102ad427ae21e00809828176506863b044b077d1513274767
    dac2010f000001051e00072c2c17650644517561791e00072c2c17650644517561791e00c65b4c1765060386
    0b045f21df30eec299f604fba202ad427ae21e00809828176506863b044b077d1513274767dac20114000001
    001e00072c2c176506863b044b077d1513274767dac2011400000100e04448696c6ce04448696c6c1e00858b
    6c17650660
    """
  watch = load_bytes(codec.from_hex(hex.replace("\n", "")) else panic("it's hex"))
  [job] = watch.ledger.open else panic("one transfer")
  expect job.bikes == 3 and job.delivery.confirmed_at is none
  expect job.pickup.confirmed_at == eight_am + 1m and not job.pickup.is_marked
}

test "a transfer that was saved before there were fleets goes on with no van" {
  hex = """
    6f75746c6f6f6b0ac59bd453827b7af0f281fd7360837f1097170ba501a1053f07766bdd99dac290c31ebac8
    499585640601870b045f21df30dd87eec299f604fba102ad427ae21e80b54495856406863b044b077d151327
    4767dac20102000001121e8cca4995856406445175617901e044517561791eba0e0db98564060a870b045f21
    df30dd87eec299f604fba102ad427ae21e80b54495856406863b044b077d1513274767dac2011400000100e0
    4448696c6c00e04448696c6c1ebacd3cd985640660
    """
  var watch = load_bytes(codec.from_hex(hex.replace("\n", "")) else panic("it's hex"))
  [job] = copy watch.ledger.open else panic("one transfer")
  expect job.bikes == 10 and job.pickup.is_marked and job.run is none
  expect watch.mark(job.number, job.accepted_at + 1m) == :delivery("Hill")
}
