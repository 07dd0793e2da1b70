import ./desk { Desk }
import ./ruler { Ruler }

const mine = Coinage { ruler: Ruler { obverse_words: "MINE" } }
const changed = Coinage { ruler: Ruler { obverse_words: "MINE TOO" } }
const other = Coinage { ruler: Ruler { obverse_words: "OTHER" } }
const her_save = Saved.of(mine, true)

test "a change to the coinage in hand puts nothing aside, and a change to a friend's puts hers" {
  expect Custody(mine).to_put_aside(her_save, changed) is none
  expect Custody(other).to_put_aside(her_save, changed) == mine
}

test "nothing is put aside in a fresh browser, or to make way for itself" {
  expect Custody(other).to_put_aside(none, changed) is none
  expect Custody(other).to_put_aside(her_save, mine) is none
}

test "taking up another coinage puts hers aside, and goes on asking to until that's been saved" {
  var desk = Desk(mine)
  desk.take_up(other, each(Origin.all))
  for next in [other, changed] { expect desk.custody.to_put_aside(her_save, next) == mine }
  desk.custody.note_saved(other)
  expect desk.custody.to_put_aside(desk.custody.to_save(other), changed) is none
}

test "no tab puts a surprise aside, until it has been changed or adopted" {
  var inventor = Custody(mine)
  inventor.take_up(other, :surprise)
  var saved = inventor.to_save(other)
  for tab in [inventor, Custody(mine)] {
    expect tab.to_put_aside(saved, mine) is none
    expect tab.to_put_aside(inventor.to_save(changed), mine) == changed
  }

  adopt(edit saved)
  expect Custody(mine).to_put_aside(saved, mine) == other
}
