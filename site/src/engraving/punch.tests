fn punch(character: Char) -> Punch { punch_for(character) else panic("there's no such punch") }

// Every character that has a punch, from the scripts and symbols in which the mint has any.
pub fn stocked_characters() -> List<Char> {
  List
    .filled_by(0x2800, code => Char.of(code))
    .filter_map(it => it)
    .filter(it => punch_for(it) is not none)
}

test "the mint has the Latin letters, the digits and the usual accents" {
  for character in "ABCDEFGHIJKLMNOPQRSTUVWXYZ abcdefghijklmnopqrstuvwxyz 0123456789".chars {
    expect punch_for(character) is not none
  }

  for character in "ÉéÑÖÅÇŠŐĄÆæÞþÐðØœŁß.,:·'’-+!?&✠★".chars {
    expect punch_for(character) is not none
  }
}

test "it has no punch for another script, or for an accent by itself" {
  for character in "Ж王😀ᚠ\n\t\u{301}ẫ".chars { expect punch_for(character) is none }
}

test "the characters that these tests go through are all that it has" {
  set_time_limit(120s)
  for code in 0x2800..0x110000 {
    if Char.of(code) is some(character) { expect punch_for(character) is none }
  }
}

// Three small letters have the same capital as another, and the angstrom sign is an Å.
test "no two letters are struck alike" {
  set_time_limit(120s)
  characters = stocked_characters()
  punches = characters.map(punch)
  var twins = List<Text>()
  for later, character in characters {
    if punches[..later].find(punches[later]) is some(earlier) {
      twins.push("{characters[earlier]}{character}")
    }
  }

  expect twins == ["iı", "sſ", "ṡẛ", "Å\u{212b}"]
}

test "all the ink of every punch is within its width" {
  for character in stocked_characters() {
    Punch { width, dashes } = punch(character)
    for dash in dashes {
      for x in [dash.from.x, dash.to.x] {
        expect x - dash.radius > -0.001 and x + dash.radius < F32(width) + 0.001
      }
    }
  }
}

test "an I is as wide as its serifs, and a small one is narrower" {
  expect punch('I').width == 37
  expect punch('i').width == 31
}

test "an accent is centered over its letter" {
  Punch { width, dashes } = punch('Ȯ')
  dot = dashes[dashes.size - 1].from
  expect dot.y < -20.0 and dot.x.is_near(F32(width) / 2.0, 0.5)
}

test "an accent adds to its letter" {
  expect punch('É').dashes.size > punch('E').dashes.size
  expect punch('É') != punch('È')
}
