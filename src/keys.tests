// Presses keys in the program and follows them on paper, by the rules in README.md and NOTES.md.
import system { FakeDisk, FakeLog }
import ./paper { ends_on_sam, farmaishi_strokes, outer_gaps_that_land, write_out }
import ./student {
  backspace, down, end, flattened, home, in_new_window, left, right, screen_after, shift_left,
  shift_right, shift_tab, up,
}
import ./tihai { Plan }

table Move          | keys: Str {
  earlier           | left
  later             | right
  beat_back         | shift_left
  beat_on           | shift_right
  shorter           | up
  longer            | down
  next_outer_gap    | "\t"
  earlier_outer_gap | shift_tab
  nearest           | "\r"
  erase             | backspace
  slower            | "<"
  faster            | ">"
  other_line        | "L"
  chakradar         | "C"
  narrower          | ","
  wider             | "."
  farmaishi         | "F"
  double            | "+"
  halve             | "_"
}

type Few = Int where 1 <= it <= 5
type Step = stroke(Bol) | rest | cycle(Few) | subdivision(Few) | move(Move)
type Steps = List<(Step, Move)> where it.size <= 10

fn Step.keys(self) -> Text {
  match self {
    :stroke(bol) => "{bol.key}"
    :rest => "-"
    :cycle(beats) => "c{beats}\r"
    :subdivision(pulses) => "{pulses}"
    :move(move) => move.keys
  }
}

// `outer_gap` is the pause in a chakradar, which has an `inner_gap`. It counts only if neither a
// start nor a farmaishi was chosen.
type Notebook {
  lead_in: List<Bol> = [],
  is_in_lead_in: Bool = false,
  bols: List<Bol> = [:ti, :ra, :ki, :ta, :dha],
  beats: Int = 16,
  subdivision: Int = 2,
  tempo: Int = 60,
  start: Int? = none,
  outer_gap: Int = 3,
  inner_gap: Int? = none,
  wants_farmaishi: Bool = false,
}

data Found { start: Int, outer_gap: Int }

fn Notebook.pulses(self) -> Int { @beats * @subdivision }

fn Notebook.plan(self) -> Plan {
  Plan { lead_in: @lead_in, phrase: @bols, cycle_pulses: @pulses(), inner_gap: @inner_gap }
}

fn Notebook.line(self) -> edit List<Bol> {
  if @is_in_lead_in { @lead_in } else { @bols }
}

fn Notebook.is_farmaishi(self, found: Found) -> Bool {
  not farmaishi_strokes(@plan(), found.start, found.outer_gap).is_empty()
}

fn Notebook.with_outer_gap(self, outer_gap: Int) -> Found? {
  if @bols.all(bol => bol == :rest) { return none }
  for start in 0..@pulses() {
    if ends_on_sam(write_out(@plan(), start, outer_gap), @pulses()) {
      return Found { start, outer_gap }
    }
  }

  none
}

// Looks further and further to both sides, and lists the shorter outer gap first.
fn Notebook.nearest(self, chosen: Int) -> List<Found> {
  for distance in 0..@pulses() {
    var found = List<Found>()
    for start in [chosen - distance, chosen + distance].map(pulse => pulse.floor_mod(@pulses())) {
      outer_gap = outer_gaps_that_land(@plan(), start).first() else continue
      found.push_unique(Found { start, outer_gap })
    }

    if not found.is_empty() { return found.sorted_by(near => near.outer_gap) }
  }

  []
}

fn Notebook.shortest_farmaishi(self) -> Found? {
  var pause = 0
  loop {
    found = try @with_outer_gap(pause)
    if @is_farmaishi(found) { return found }
    pause += 1
  }
}

fn Notebook.drawn(self) -> Found? {
  if @wants_farmaishi { return @shortest_farmaishi() }
  if @start is some(chosen) { @nearest(chosen).first() } else { @with_outer_gap(@outer_gap) }
}

fn Notebook.move_start(edit self, pulses: Int) {
  @start = ((@start else @drawn()?.start else 0) + pulses).floor_mod(@pulses())
  @wants_farmaishi = false
}

fn Notebook.change_outer_gap(edit self, pulses: Int) {
  drawn = @drawn() else return
  if drawn.outer_gap + pulses >= 0 {
    (@start, @outer_gap, @wants_farmaishi) = (none, drawn.outer_gap + pulses, false)
  }
}

fn Notebook.switch_chakradar(edit self) {
  if @inner_gap.take() is some(gap) {
    (@outer_gap, @wants_farmaishi) = (gap, false)
  } else {
    @outer_gap = @drawn()?.outer_gap else if @start is none { @outer_gap } else { 0 }
    @inner_gap = @outer_gap
  }
}

fn Notebook.spacing(self) -> Int {
  drawn = @drawn() else return 0
  outer_gaps = outer_gaps_that_land(@plan(), drawn.start)
  outer_gaps[1] - outer_gaps[0]
}

fn Notebook.double(edit self) {
  @subdivision *= 2
  @lead_in = @lead_in.flat_map(bol => [bol, Bol.rest])
  @bols = @bols.flat_map(bol => [bol, Bol.rest])
  (@start, @outer_gap) = (@start.map(start => start * 2), @outer_gap * 2)
  @inner_gap = @inner_gap.map(gap => gap * 2)
}

// Keeps the first of each two pulses, if the lead-in is whole pairs and every syllable is still
// there afterwards.
fn Notebook.halve(edit self) {
  lead_in = @lead_in.chunks(2).map(pair => pair[0])
  bols = @bols.chunks(2).map(pair => pair[0])
  if @lead_in.size % 2 == 1 { return }
  if @subdivision % 2 == 1 or strokes(lead_in + bols) != strokes(@lead_in + @bols) { return }
  @set_subdivision(@subdivision / 2)
  (@lead_in, @bols, @outer_gap) = (lead_in, bols, @outer_gap / 2)
  @inner_gap = @inner_gap.map(gap => gap / 2)
}

fn strokes(bols: [Bol]) -> List<Bol> { bols.filter(bol => bol != :rest) }

fn Notebook.set_subdivision(edit self, pulses: Int) {
  @start = @start.map(start => start * pulses / @subdivision)
  @subdivision = pulses
}

fn Notebook.follow(edit self, step: Step) {
  match step {
    :stroke(bol) => @line().push(bol)
    :rest => @line().push(:rest)
    :cycle(beats) => {
      before_sam = @start.map(start => @pulses() - start)
      @beats = beats
      @start = before_sam.map(distance => (-distance).floor_mod(@pulses()))
    }
    :subdivision(pulses) => @set_subdivision(pulses)
    :move(:earlier) => @move_start(-1)
    :move(:later) => @move_start(1)
    :move(:beat_back) => @move_start(-@subdivision)
    :move(:beat_on) => @move_start(@subdivision)
    :move(:shorter) => @change_outer_gap(-1)
    :move(:longer) => @change_outer_gap(1)
    :move(:next_outer_gap) => @change_outer_gap(@spacing())
    :move(:earlier_outer_gap) => @change_outer_gap(-@spacing())
    :move(:nearest) => if @start is not none and @drawn() is some(drawn) { @start = drawn.start }
    :move(:erase) => _ = @line().pop()
    :move(:slower) => @tempo = max(@tempo - 5, 5)
    :move(:faster) => @tempo += 5
    :move(:other_line) => @is_in_lead_in = not @is_in_lead_in
    :move(:chakradar) => @switch_chakradar()
    :move(:narrower) => @inner_gap = @inner_gap.map(gap => max(gap - 1, 0))
    :move(:wider) => @inner_gap = @inner_gap.map(gap => gap + 1)
    :move(:farmaishi) => {
      if @inner_gap is none { @switch_chakradar() }
      (@start, @wants_farmaishi) = (none, true)
    }
    :move(:double) => @double()
    :move(:halve) => @halve()
  }
}

fn Notebook.place(self, pulse: Int) -> Text {
  beat = "beat {pulse / @subdivision + 1}"
  if pulse % @subdivision == 0 { beat } else { "{beat}+{pulse % @subdivision}/{@subdivision}" }
}

fn Notebook.verdict(self, drawn: Found) -> Text {
  if @start is some(chosen) and chosen != drawn.start {
    near = @nearest(chosen).map(found => "{@place(found.start)}, gap {found.outer_gap}.")
    return "✗ A start on {@place(chosen)} can't work: no gap lands this phrase on sam."
      + " Enter takes the nearest: {near.join(" As near: ")} ╭"
  }

  gaps = in_words("gaps", drawn.outer_gap)
  last = @bols.last_where(bol => bol != :rest) else panic("a tihai has a stroke")
  "✓ From {@place(drawn.start)}, with {gaps}, the last {last.name} lands on sam."
    + " Your {if @start is none { "gap" } else { "start" }} stays as you edit."
    + " Tab tries gaps of {drawn.outer_gap + @spacing()} pulse"
}

fn Notebook.chakradar_verdict(self, drawn: Found, gap: Int) -> Text {
  if @start is some(chosen) and chosen != drawn.start {
    near = @nearest(chosen).map(found => "{@place(found.start)}, pause {found.outer_gap}.")
    return "✗ A start on {@place(chosen)} can't work: with gap {gap}, no pause lands on sam."
      + " Nearest (Enter): {near.join(" As near: ")} ╭"
  }

  kind = if @is_farmaishi(drawn) { "Farmaishi" } else { "Chakradar" }
  held = if @wants_farmaishi { "farmaishi" } else if @start is none { "pause" } else { "start" }
  "✓ {kind} from {@place(drawn.start)}, with {in_words("gaps", gap)}"
    + " and {in_words("pauses", drawn.outer_gap)}. Your {held} stays as you edit."
    + " Tab tries pauses of {drawn.outer_gap + @spacing()} pulse"
}

fn in_words(silences: Str, pulses: Int) -> Text {
  if pulses == 0 { "no {silences}" } else { "{silences} of {pulses.with_noun("pulse", "pulses")}" }
}

fn Notebook.offer(self, outer_gap: Int) -> Text {
  found = @with_outer_gap(outer_gap) else panic("every outer gap has a start")
  page = write_out(@plan(), found.start, outer_gap)
  last = page.find_last_where(bol => bol != :rest) else panic("a tihai has a stroke")
  sams = List
    .filled_by(last, pulse => pulse > found.start and pulse % @pulses() == 0)
    .count(is_crossed => is_crossed)
  crossing = if sams == 0 { "" } else { " crosses {sams.with_noun("sam", "sams")}" }
  name = if @inner_gap is none { "gap" } else if @is_farmaishi(found) { "★ pause" } else { "pause" }
  "│ {name} {outer_gap} from {@place(found.start)}{crossing} │"
}

fn Notebook.check(self, screen: Str) {
  text = flattened(screen)
  drawn = @drawn()
  badge = if drawn is some(found) and @is_farmaishi(found) {
    " ★ Farmaishi"
  } else if @inner_gap is not none {
    " Chakradar"
  } else {
    ""
  }

  lead_in = "Lead-in ({@lead_in.size}) {phrase.written(@lead_in)}"
  expect text.contains(
    " {@beats.with_noun("beat", "beats")} · {@subdivision.with_noun("pulse", "pulses")} a beat"
      + " · {@tempo} bpm {lead_in.trim_end()}{badge} Phrase ({@bols.size}) {phrase.written(@bols)}"
  )

  found = drawn else {
    expect text.contains("It needs at least one stroke") and not text.contains("from beat")
    return
  }

  expect text.contains(
    if @inner_gap is some(gap) { @chakradar_verdict(found, gap) } else { @verdict(found) }
  )
  for row in 0..5 {
    expect text.contains(@offer(max(found.outer_gap - 2, 0) + row))
  }
}

// The screen has to be wide enough for the whole phrase.
fn check_against_paper(steps: [Step], columns: Int = 150) {
  var student = in_new_window((columns, 20)), notebook = Notebook {}, doublings = 0
  for step in steps {
    // Each one makes the search on paper four times as long, so a run has just the first two.
    if step == :move(:double) {
      doublings += 1
      if doublings > 2 { continue }
    }

    notebook.follow(step)
    notebook.check(student.press(step.keys()))
  }
}

test "whatever is pressed, the screen says what's found on paper" (steps: Steps) {
  check_against_paper(steps.flat_map(((step, move)) => [step, Step.move(move)]), columns: 200)
}

test "any two moves agree with paper, in an even cycle, an odd one and the shortest" {
  (beats, subdivision) = each((4, 2), (5, 3), (2, 1), (1, 1))
  check_against_paper([
    :cycle(beats),
    :subdivision(subdivision),
    :move(each(Move.all)),
    :move(each(Move.all)),
    :rest,
  ])
}

test "any move agrees with paper in a chakradar with a lead-in, whatever was chosen" {
  (beats, subdivision) = each((4, 2), (5, 3), (2, 1), (1, 1))
  check_against_paper([
    :cycle(beats),
    :subdivision(subdivision),
    :move(:other_line),
    :stroke(:ge),
    :move(:chakradar),
    :move(each(Move.longer, :earlier, :beat_back, :farmaishi)),
    :move(each(Move.all)),
    :rest,
    :cycle(3),
    :subdivision(4),
    :move(:chakradar),
  ])
}

test "any move on a doubled grid, and then halving it, agrees with paper, whatever was chosen" {
  (beats, subdivision) = each((4, 2), (5, 3), (1, 1))
  check_against_paper([
    :cycle(beats),
    :subdivision(subdivision),
    :move(:other_line),
    :stroke(:ge),
    :move(each(Move.other_line, :chakradar)),
    :move(each(Move.longer, :earlier, :farmaishi)),
    :move(:double),
    :move(each(Move.all)),
    :move(:halve),
    :rest,
  ])
}

test "a key does the same however the terminal spells it" {
  (usual, other) = each(
    (backspace, "\x08"),
    (home, "\x1bOH"),
    (home, "\x1b[1~"),
    (home, "\x1b[7~"),
    (end, "\x1bOF"),
    (end, "\x1b[4~"),
    (end, "\x1b[8~"),
    (up, "\x1bOA"),
    (down, "\x1bOB"),
    (right, "\x1bOC"),
    (left, "\x1bOD"),
    (shift_left, "\x1b[d"),
    ("\r", "\x1bOM"),
  )
  setup = "dtn[{down}{down}{left}"
  expect screen_after("{setup}{usual}hh") != screen_after("{setup}hh")
  expect screen_after("{setup}{other}hh") == screen_after("{setup}{usual}hh")
}

test "whatever is pressed, the cursor stays in its line and only a tihai is played" (
  choices: List<u8>,
) with Fs, Disk, FileInfo, FileControl = FakeDisk.new(), Log = FakeLog.new() {
  var student = in_new_window()
  _ = student.frame()
  for choice in choices.first_items(40) {
    events = student.session.active_events()
    student.session.send_event(events[choice % events.size])
    _ = student.wait(700ms)
    expect student.app.cursor <= student.app.piece.bols(student.app.line).size
    expect student.app.playhead is none or student.app.piece.shown() is not none
  }
}
