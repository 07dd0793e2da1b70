import ./desk { Desk }
import ./ruler { Ruler }

const mine = Coinage { ruler: Ruler { obverse_words: "MINE" } }
const changed = Coinage { ruler: Ruler { obverse_words: "MINE TOO" } }
const other = Coinage { ruler: Ruler { obverse_words: "OTHER" } }
const her_save = Saved.of(mine, true)

// What's put aside by a tab that has only opened on `opening`.
fn put_aside(opening: Coinage, found: Saved?, next: Coinage) -> Coinage? {
  Custody().to_put_aside(Custody().hold(opening), found, next)
}

test "a change to the coinage in hand puts nothing aside, and a change to a friend's puts hers" {
  expect put_aside(mine, her_save, changed) is none
  expect put_aside(other, her_save, changed) == mine
}

test "nothing is put aside in a fresh browser, or to make way for itself" {
  expect put_aside(other, none, changed) is none
  expect put_aside(other, her_save, mine) is none
}

test "taking up another coinage puts hers aside, and goes on asking to until that's been saved" {
  var desk = Desk(mine)
  held = desk.custody.hold(mine)
  desk.take_up(other, each(Origin.all))
  custody = desk.custody
  for next in [other, changed] { expect custody.to_put_aside(held, her_save, next) == mine }
  expect custody.to_put_aside(custody.hold(other), custody.to_save(other), changed) is none
}

test "no tab puts a surprise aside, until it has been changed or adopted" {
  var inventor = Custody()
  inventor.take_up(other, :surprise)
  var saved = inventor.to_save(other)
  for tab in [inventor, Custody()] {
    expect tab.to_put_aside(tab.hold(mine), saved, mine) is none
    expect tab.to_put_aside(tab.hold(mine), inventor.to_save(changed), mine) == changed
  }

  adopt(edit saved)
  expect put_aside(mine, saved, mine) == other
}
