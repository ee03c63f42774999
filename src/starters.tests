// Which phrases count as starters, going by whether they push the student's own phrase out of z.
import ./app { App }

const own: List<Bol> = [:dha, :ge, :tin, :na]

// The starters, and every phrase up to this size that doubling and halving make from them.
fn made_from_starters(max_size: Size) -> List<List<Bol>> {
  var made = copy phrases, next = 0
  while next < made.size {
    for is_doubling in [true, false] {
      var app = App {}
      app.replace_line(:phrase, made[next])
      if is_doubling { app.double_grid(0s) } else { app.halve_grid(0s) }
      if app.piece.phrase.size <= max_size { made.push_unique(app.piece.phrase) }
    }

    next += 1
  }

  made
}

// The phrase, and those that are a little different from it.
fn near(bols: [Bol]) -> List<List<Bol>> {
  var found: List<List<Bol>> = [bols, bols + [Bol.rest], bols + bols, bols[..bols.size - 1]]
  for at in 0..bols.size {
    for bol in [Bol.rest, :ge] { found.push(bols[..at] + [bol] + bols[at + 1..]) }
  }

  found
}

test "a phrase counts as a starter exactly if doubling and halving can make it from one" {
  starters = made_from_starters(128)
  for bols in made_from_starters(64).flat_map(made => near(made)) {
    var app = App {}
    app.replace_line(:phrase, own)
    app.replace_line(:phrase, bols)
    app.clear_line()
    app.bring_back_line()
    expect app.piece.phrase == if starters.has(bols) { own } else { bols }
  }
}
