// A student's own record of what would be lost by leaving, by the rules in NOTES.md. It's kept as
// keys are pressed, and takes nothing from the program but the composition on the screen.
import file_details
import io
import json
import ./app { App }
import ./composition { Composition, Line }
import ./phrase { Bol }
import ./student { Student, ctrl_u }

pub table Step | keys: Str {
  type_ge      | "g"
  clear        | ctrl_u
  bring_back   | "z"
  other_line   | "L"
  starter      | "p\r"
  double       | "+"
  save         | "s{ctrl_u}one\r"
  reopen       | "o"
}

pub type Steps = List<Step> where it.size <= 12

// What becomes of the student's file after the last step. A reformatted one has the same
// composition in other bytes.
pub type Fate = untouched | reformatted | deleted | replaced | damaged | unreadable | folder_gone

// What z has for one line.
data Kept { bols: List<Bol> = [], is_new: Bool = false }

pub type Ledger {
  screen: Composition = App.new().piece,
  saved: Composition? = none,
  is_file_lost: Bool = false,
  line: Line = :phrase,
  lead_in: Kept = Kept {},
  phrase: Kept = Kept {},
}

// The student types nothing but ge, which neither of the starters that come up here has.
fn is_own(bols: [Bol]) -> Bool { bols.has(:ge) }

fn Ledger.kept(self, line: Line) -> edit Kept {
  if line is :lead_in { @lead_in } else { @phrase }
}

fn Ledger.put_aside(edit self) {
  bols = @screen.bols(@line)
  if is_own(bols) or not (bols.is_empty() or is_own(@kept(@line).bols)) {
    @kept(@line) = Kept { bols, is_new: true }
  }
}

fn Ledger.follow(edit self, step: Step, edit student: Student) {
  if step is :reopen and @saved is none { return }
  asks = student.press(step.keys).contains("Not saved")
  match step {
    :type_ge | :double => {}
    :clear => @put_aside()
    :bring_back => if not @kept(@line).bols.is_empty() {
      @kept(@line) = Kept {}
      @put_aside()
    }
    :other_line => @line = if @line is :phrase { :lead_in } else { :phrase }
    :starter => {
      @line = :phrase
      @put_aside()
    }
    :save => (@saved, @lead_in.is_new, @phrase.is_new) = (student.app.piece, false, false)
    :reopen => {
      expect asks == not @at_stake().is_empty()
      _ = student.press(if asks { "D\r" } else { "\r" })
      self = Ledger { saved: student.app.piece }
    }
  }

  expect student.app.dialog is none
  @screen = student.app.piece
}

fn Ledger.meet(edit self, fate: Fate) {
  piece = @saved else return
  file: Path = "songs/one.json"
  match fate {
    :untouched => {}
    :reformatted => io.save(file, json.encode(piece))
    :deleted => io.remove(file)
    :replaced => {
      var faster = copy piece
      faster.change_tempo(5)
      io.save(file, json.encode(faster))
    }
    :damaged => io.save(file, "milk")
    :unreadable => file_details.chmod(file, 0)
    :folder_gone => io.remove_tree("songs")
  }

  @is_file_lost = fate is not :untouched | :reformatted
}

// The student has to be in a new window, with an empty folder.
pub fn Ledger.new(edit student: Student, steps: [Step], fate: Fate) -> Ledger {
  var ledger = Ledger {}
  for step in steps { ledger.follow(step, edit student) }
  ledger.meet(fate)
  ledger
}

fn Ledger.is_screen_at_stake(self) -> Bool {
  if @saved is some(saved) { return @is_file_lost or @screen != saved }
  @screen != App.new().piece and @screen.lead_in.size + @screen.phrase.size > 0
}

pub fn Ledger.lines_at_stake(self) -> List<Line> {
  Line.all.filter(line => {
    kept = @kept(line)
    is_in_file = not @is_file_lost and @saved is some(saved) and saved.bols(line) == kept.bols
    is_own(kept.bols) and kept.is_new and not is_in_file
  })
}

// The screen if it's unsaved, and then a copy with z's lines if any of those are.
pub fn Ledger.at_stake(self) -> List<Composition> {
  var pieces = List<Composition>(), put_back = copy @screen
  if @is_screen_at_stake() { pieces.push(@screen) }
  for line in @lines_at_stake() { put_back.bols(line) = @kept(line).bols }
  if not @lines_at_stake().is_empty() { pieces.push(put_back) }
  pieces
}

// These leave a line of the student's own in the lead-in and the phrase, and save them.
pub const saved_work: List<Step> = [:type_ge, :other_line, :type_ge, :save]

// Every three steps, from a new window and from one whose work has been saved.
pub fn each_short_run() -> List<Step> {
  first: List<Step> = each([], saved_work)
  first + [each(Step.all), each(Step.all), each(Step.all)]
}
