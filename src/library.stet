// The folder of saved compositions, which has a JSON file for each.
import io
import json
import system { FsError }
import ./composition { Composition }

const extension = ".json"

// The name of a composition is that of its file, which mustn't be hidden or in another folder.
pub type Name = Text where is_name(it)

fn is_name(text: Str) -> Bool {
  not text.is_blank()
    and not text.starts_with(".")
    and not text.chars.any(char => char == '/' or char.is_unsafe_to_print())
}

// The name is in use for something that the student hasn't agreed to replace.
pub data NameTaken {}

// What a save may replace.
pub type Replacing = nothing | only(Composition) | anything

pub fn encode(piece: Composition) -> Text { json.pretty(json.encode(piece)) }

fn decode(saved: [u8]) -> Composition { json.decode_saved<Composition>(saved) }

pub proof fn reads_back(piece: Composition) {
  claim (decode(encode(piece)) catch _ { none }) == piece
}

// The file is checked and written in one turn, since another window may be saving under this name.
pub fn save(folder: Path, name: Name, piece: Composition, replacing: Replacing) {
  claim if succeeds { io.update returned _ }
  claim never uses files except [io.make_folders, io.update]
  claim io.update.calls.size <= 1

  io.make_folders(folder)
  io.update("{folder}/{name}{extension}", wait: 2s, contents => {
    claim succeeds == (if contents is some(saved) { may_replace(saved, replacing) } else { true })
    claim if succeeds { result == encode(piece).bytes }

    if contents is some(saved) and not may_replace(saved, replacing) { fail NameTaken {} }
    encode(piece).into_bytes()
  })
}

// Saves work that would otherwise be lost, under the first name of its kind that's free.
pub fn rescue(folder: Path, piece: Composition) -> Name {
  claim before save(_, _, kept, replacing) { kept == piece and replacing is :nothing }
  claim if succeeds { save(name: result) returned _ }

  // A save would fail at a file that it can't read. The list only helps to go past those, so the
  // work is worth trying to save without it.
  taken = names(folder) catch _ { [] }
  var number = 0
  loop {
    number += 1
    name: Name = "unsaved {number}"
    if taken.has(name) { continue }
    save(folder, name, piece, :nothing) catch NameTaken(_) { continue }
    return name
  }
}

fn may_replace(saved: [u8], replacing: Replacing) -> Bool {
  claim result
    == (replacing is :anything
      or (replacing is :only(known) and (decode(saved) catch _ { none }) == known))

  match replacing {
    :nothing => false
    :only(known) => (decode(saved) catch _ { return false }) == known
    :anything => true
  }
}

pub fn open(folder: Path, name: Name) -> Composition {
  claim if succeeds {
    any io.read returned contents {
      (decode(contents) catch _ { none }) == result
    }
  }

  decode(io.read("{folder}/{name}{extension}"))
}

// Why a file can't be relied on for the composition that was saved in it.
pub type FileFault = missing | unreadable(FsError) | replaced

// Returns none if the file still holds this composition.
pub fn check(folder: Path, name: Name, piece: Composition) -> FileFault? {
  claim (result is none) == any open(_, opened) returned found { opened == name and found == piece }

  found = open(folder, name) catch e {
    return match e {
      io.Error(failure) if failure.reason is :missing => :missing
      io.Error(failure) => :unreadable(failure.reason)
      json.Error(_) => :replaced
    }
  }

  if found == piece { none } else { :replaced }
}

// The folder isn't there until the first save.
pub fn names(folder: Path) -> List<Name> {
  files = io.list_names(folder) catch io.Error { reason: :missing, .. } { return [] }
  files.filter_map(file => Name.of(try file.strip_suffix(extension)))
}
