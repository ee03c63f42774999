import file_details
import sim
import system { FakeDisk, FakeLog }
import tasks
import ./composition { Held }
import ./cycle

with Fs, Disk, FileInfo, FileControl = FakeDisk.new(), Log = FakeLog.new()

// A file from before there were lead-ins, with every part of that format.
const jhaptal: Str = embed "../test/jhaptal.json"

fn at_tempo(tempo: cycle.Count) -> Composition {
  var piece = Composition.new()
  piece.tempo = tempo
  piece
}

test "any composition reopens as it was saved" (piece: Composition) {
  save("songs", "first one", piece, :nothing)
  expect open("songs", "first one") == piece
}

test "a file is read" {
  io.save("./old.json", jhaptal)
  piece = open(".", "old")
  expect piece.phrase == [:ti, :rest, :dha] and piece.cycle.written() == "2+3+(2)+3"
  expect (piece.subdivision, piece.tempo) == (2, 75) and piece.held == :start(19)
  expect piece.lead_in.is_empty() and not piece.is_chakradar()
}

test "a file with a lead-in and a chakradar is read" {
  (held, written) = each((Held.farmaishi, `"farmaishi"`), (Held.pause(4), `{"pause": 4}`))
  added = `, "lead_in": ["rest", "ge"], "inner_gap": 2`
  io.save("./new.json", jhaptal.replace(`{"start": 19}`, written + added))
  piece = open(".", "new")
  expect piece.lead_in == [:rest, :ge] and piece.inner_gap == 2 and piece.held == held
}

test "a file that's been edited out of range is refused" {
  (good, bad) = each(
    ("19", "20"),
    ("19", "-1"),
    (`"start": 19`, `"gap": -1`),
    (`"start": 19`, `"pause": 1`),
    (`{"start": 19}`, `"farmaishi"`),
    (`{"start": 19}`, `{"gap": 1}, "inner_gap": 1`),
    (`"tempo"`, `"inner_gap": -1, "tempo"`),
    (`"subdivision": 2`, `"subdivision": 0`),
    ("75", "0"),
    (`"beats": 3`, `"beats": 65535`),
    (`"dha"`, `"boom"`),
    (`"tempo"`, `"swing": 1, "tempo"`),
  )
  io.save("./old.json", jhaptal.replace(good, bad))
  expect open(".", "old") fails json.Error { .. }
}

test "a file that has a part missing, or one too many, is refused" {
  (good, bad) = each(
    (`"phrase": ["ti", "rest", "dha"],`, ""),
    (`"tempo": 75,`, ""),
    (`"tempo": 75,`, `"tempo": 75, "tempo": 80,`),
    (`"is_khali"`, `"accent": 1, "is_khali"`),
    (`"sections"`, `"name": "jhaptal", "sections"`),
    (`"start": 19`, `"start": 19, "gap": 1`),
  )
  io.save("./old.json", jhaptal.replace(good, bad))
  expect open(".", "old") fails json.Error { .. }
}

test "a file that's been cut short is refused" {
  io.save("./old.json", jhaptal[..each(0..jhaptal.trim_end().size)])
  expect open(".", "old") fails json.Error { .. }
}

test "a save replaces only what it's allowed to" {
  save("songs", "a", at_tempo(1), :nothing)
  expect save("songs", "a", at_tempo(2), :nothing) fails NameTaken {}
  expect save("songs", "a", at_tempo(2), :only(at_tempo(9))) fails NameTaken {}
  expect open("songs", "a").tempo == 1

  save("songs", "a", at_tempo(2), :only(at_tempo(1)))
  expect open("songs", "a").tempo == 2
  save("songs", "a", at_tempo(3), :anything)
  expect open("songs", "a").tempo == 3

  io.save("songs/list.json", "milk")
  expect save("songs", "list", at_tempo(2), :only(at_tempo(1))) fails NameTaken {}
}

test "of three windows that save over one composition at once, just one succeeds" {
  save("songs", "a", at_tempo(1), :nothing)
  simulate(only: [], () => {
    saved = tasks.map([2, 3, 4], tempo => {
      save("songs", "a", at_tempo(tempo), :only(at_tempo(1))) catch NameTaken(_) { return 0 }
      tempo
    })

    expect saved.filter(tempo => tempo > 0) == [open("songs", "a").tempo]
  })
}

test "three windows that are closed at once each keep their work" {
  simulate(only: [], () => {
    kept = tasks.map([2, 3, 4], tempo => rescue("songs", at_tempo(tempo)))
    expect kept.map(name => open("songs", name).tempo) == [2, 3, 4]
  })
}

test "a rescue goes past a name whose file can't be read" {
  save("songs", "unsaved 1", at_tempo(1), :nothing)
  Fs.denied = ["songs/unsaved 1.json"]
  io.make_folders("songs/unsaved 2.json")
  expect rescue("songs", at_tempo(3)) == "unsaved 3"
  expect open("songs", "unsaved 3").tempo == 3
}

test "a rescue that can't list the folder still saves, and replaces nothing" {
  save("songs", "unsaved 1", at_tempo(1), :nothing)
  file_details.chmod("songs", 0b011_000_000)  // Its owner may write and enter, but not read.
  expect names("songs") fails io.Error { reason: :denied, .. }
  expect rescue("songs", at_tempo(2)) == "unsaved 2"
  expect open("songs", "unsaved 1").tempo == 1 and open("songs", "unsaved 2").tempo == 2
}

test "a power cut leaves the old composition or the new one" {
  save("songs", "a", at_tempo(1), :nothing)
  Disk.power_loss_after = each(0..10)
  var is_saved = true
  save("songs", "a", at_tempo(2), :anything) catch _ { is_saved = false }
  Disk.restart(each(0..10))
  tempo = open("songs", "a").tempo
  expect tempo == 2 or (tempo == 1 and not is_saved)
}

test "only compositions are listed" {
  expect names("songs").is_empty()
  save("songs", "b", at_tempo(1), :nothing)
  save("songs", "तिहाई", at_tempo(1), :nothing)
  io.save("songs/notes.txt", "")
  io.save("songs/.hidden.json", "")
  expect names("songs") == ["b", "तिहाई"]
}

test "names that are alike each have a file of their own" {
  alike: List<Name> = ["a", "A", "a.json", "a.json.json", "a.b", "a.c", "a b", "a_b", "ab", "á"]
  for at, name in alike { save("songs", name, at_tempo(at + 1), :anything) }

  expect names("songs").sorted() == alike.sorted()
  for at, name in alike { expect open("songs", name).tempo == at + 1 }
}

test "a name can't leave the folder or hide" {
  expect Name.of(each("", " ", "../a", "a/b", ".a", "a\nb")) is none
}
