// Presses keys in the program and follows them on paper, by the rules in README.md and NOTES.md.
import ./paper { ends_on_sam, gaps_that_land, write_out }
import ./student { Student, backspace, down, left, right, shift_left, shift_right, shift_tab, up }
import ./tihai { Plan }

table Move    | keys: Str {
  earlier     | left
  later       | right
  beat_back   | shift_left
  beat_on     | shift_right
  shorter     | up
  longer      | down
  next_gap    | "\t"
  earlier_gap | shift_tab
  nearest     | "\r"
  erase       | backspace
  slower      | "<"
  faster      | ">"
}

type Few = Int where 1 <= it <= 5
type Step = stroke(Bol) | rest | cycle(Few) | subdivision(Few) | move(Move)
type Steps = List<(Step, Move)> where it.size <= 10

fn Step.keys(self) -> Text {
  match self {
    :stroke(bol) => "{bol.key}"
    :rest => "-"
    :cycle(beats) => "c{beats}\r"
    :subdivision(pulses) => "{pulses}"
    :move(move) => move.keys
  }
}

// The gap counts only if there's no start.
type Notebook {
  bols: List<Bol> = [:ti, :ra, :ki, :ta, :dha],
  beats: Int = 16,
  subdivision: Int = 2,
  tempo: Int = 60,
  start: Int? = none,
  gap: Int = 3,
}

data Found { start: Int, gap: Int }

fn Notebook.pulses(self) -> Int { @beats * @subdivision }

fn Notebook.plan(self) -> Plan { Plan { phrase: @bols, cycle_pulses: @pulses() } }

fn Notebook.with_gap(self, gap: Int) -> Found? {
  for start in 0..@pulses() {
    if ends_on_sam(write_out(@plan(), start, gap), @pulses()) { return Found { start, gap } }
  }

  none
}

// Looks further and further to both sides, and lists the shorter gap first.
fn Notebook.nearest(self, chosen: Int) -> List<Found> {
  for distance in 0..@pulses() {
    var found = List<Found>()
    for start in [chosen - distance, chosen + distance].map(pulse => pulse.floor_mod(@pulses())) {
      gap = gaps_that_land(@plan(), start).first() else continue
      found.push_unique(Found { start, gap })
    }

    if not found.is_empty() { return found.sorted_by(near => near.gap) }
  }

  []
}

fn Notebook.drawn(self) -> Found? {
  if @start is some(chosen) { @nearest(chosen).first() } else { @with_gap(@gap) }
}

fn Notebook.move_start(edit self, pulses: Int) {
  @start = ((@start else @drawn()?.start else 0) + pulses).floor_mod(@pulses())
}

fn Notebook.change_gap(edit self, pulses: Int) {
  drawn = @drawn() else return
  if drawn.gap + pulses >= 0 { (@start, @gap) = (none, drawn.gap + pulses) }
}

fn Notebook.spacing(self) -> Int {
  drawn = @drawn() else return 0
  gaps = gaps_that_land(@plan(), drawn.start)
  gaps[1] - gaps[0]
}

fn Notebook.follow(edit self, step: Step) {
  match step {
    :stroke(bol) => @bols.push(bol)
    :rest => @bols.push(:rest)
    :cycle(beats) => {
      before_sam = @start.map(start => @pulses() - start)
      @beats = beats
      @start = before_sam.map(distance => (-distance).floor_mod(@pulses()))
    }
    :subdivision(pulses) => {
      @start = @start.map(start => start * pulses / @subdivision)
      @subdivision = pulses
    }
    :move(:earlier) => @move_start(-1)
    :move(:later) => @move_start(1)
    :move(:beat_back) => @move_start(-@subdivision)
    :move(:beat_on) => @move_start(@subdivision)
    :move(:shorter) => @change_gap(-1)
    :move(:longer) => @change_gap(1)
    :move(:next_gap) => @change_gap(@spacing())
    :move(:earlier_gap) => @change_gap(-@spacing())
    :move(:nearest) => if @start is not none and @drawn() is some(drawn) { @start = drawn.start }
    :move(:erase) => _ = @bols.pop()
    :move(:slower) => @tempo = max(@tempo - 5, 5)
    :move(:faster) => @tempo += 5
  }
}

fn Notebook.place(self, pulse: Int) -> Text {
  beat = "beat {pulse / @subdivision + 1}"
  if pulse % @subdivision == 0 { beat } else { "{beat}+{pulse % @subdivision}/{@subdivision}" }
}

fn Notebook.verdict(self, drawn: Found) -> Text {
  if @start is some(chosen) and chosen != drawn.start {
    near = @nearest(chosen).map(found => "{@place(found.start)}, gap {found.gap}.")
    return "✗ A start on {@place(chosen)} can't work: no gap lands this phrase on sam."
      + " Enter takes the nearest: {near.join(" As near: ")} ╭"
  }

  gaps = if drawn.gap == 0 { "no gaps" } else { "gaps of {drawn.gap.with_noun("pulse", "pulses")}" }
  last = @bols.last_where(bol => bol != :rest) else panic("a tihai has a stroke")
  "✓ From {@place(drawn.start)}, with {gaps}, the last {last.name} lands on sam."
    + " Your {if @start is none { "gap" } else { "start" }} stays as you edit."
    + " Tab tries gaps of {drawn.gap + @spacing()} pulse"
}

fn Notebook.offer(self, gap: Int) -> Text {
  found = @with_gap(gap) else panic("every gap has a start")
  page = write_out(@plan(), found.start, gap)
  last = page.find_last_where(bol => bol != :rest) else panic("a tihai has a stroke")
  sams = List
    .filled_by(last, pulse => pulse > found.start and pulse % @pulses() == 0)
    .count(is_crossed => is_crossed)
  crossing = if sams == 0 { "" } else { " crosses {sams.with_noun("sam", "sams")}" }
  "│ gap {gap} from {@place(found.start)}{crossing} │"
}

fn Notebook.check(self, screen: Str) {
  text = screen.words().list().join(" ")
  expect text.contains(
    " {@beats.with_noun("beat", "beats")} · {@subdivision.with_noun("pulse", "pulses")} a beat"
      + " · {@tempo} bpm Lead-in (0) Phrase ({@bols.size}) {phrase.written(@bols)}"
  )

  drawn = @drawn() else {
    expect text.contains("It needs at least one stroke") and not text.contains("from beat")
    return
  }

  expect text.contains(@verdict(drawn))
  for row in 0..5 { expect text.contains(@offer(max(drawn.gap - 2, 0) + row)) }
}

fn check_against_paper(steps: [Step]) {
  // The screen is wide enough for the whole phrase.
  var student = Student.new((150, 20)), notebook = Notebook {}
  student.app = App.new()
  for step in steps {
    notebook.follow(step)
    notebook.check(student.press(step.keys()))
  }
}

test "whatever is pressed, the screen says what's found on paper" (steps: Steps) {
  check_against_paper(steps.flat_map(((step, move)) => [step, Step.move(move)]))
}

test "any two moves agree with paper, in an even cycle, an odd one and the shortest" {
  (beats, subdivision) = each((4, 2), (5, 3), (2, 1), (1, 1))
  check_against_paper([
    :cycle(beats),
    :subdivision(subdivision),
    :move(each(Move.all)),
    :move(each(Move.all)),
    :rest,
  ])
}
