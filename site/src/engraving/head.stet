// Models a bare head in profile, facing right. The eye is at about 18,-8 and the ear at -6,0.
import shading { vec2 }
import ../rules/portrait { Chin, Kin, Look, Nose, Portrait }
import ./die { Die }
import ./placement { at }

// The profile runs clockwise: over the skull, down the nose, the lips and the chin, and round the
// neck.
const skull = "-22,15 -33,-3 -34,-22 -23,-38 -4,-44 14,-38.5 23,-27 26.3,-15.5"
const lips = "28.2,8.6 29,11.2 26.6,13.1! 28.1,15.2 27,17.3"
const neck = "6.5,35 7.5,44 13,55! 2,54.5 -12,49 -28,46.5! -22.5,31"

table nose_line(nose: Nose) -> Str {
  :straight => "26,-11 29.5,-4.5 33.6,2 32.4,4.8 27.6,6.3!"
  :hooked   => "25.4,-11.2 31.5,-6 35,0.5 34.6,5.6 27.6,6.3!"
  :snub     => "24.8,-10.5 27,-4.5 32,0.4 31.6,3.6 27.4,6!"
  :broad    => "25,-11 28.6,-5 34.4,-0.4 34.8,4.6 31,6.6 27.6,6.6!"
}

table chin_line(chin: Chin) -> Str {
  :firm    => "25.2,19.2 26.6,24.4 22.5,29.6 11,29.6"
  :fine    => "24.8,18.8 25.2,23 21.5,26.8 10,27"
  :jutting => "25.8,19.2 30.4,25 26.6,31 12,30.4"
  :double  => "25.2,19.2 26.6,24 22.6,28.8! 19.6,33.4 12,36"
}

table chin_tip(chin: Chin) -> (F32, F32) {
  :firm or :double => (21.5, 24.5)
  :fine            => (20.5, 22.5)
  :jutting         => (25.0, 25.5)
}

pub fn model_head(edit die: Die, portrait: Portrait) {
  throat = if portrait.chin == :double { neck.replace("6.5,35 7.5,44", "9,44") } else { neck }
  profile = "{skull} {nose_line(portrait.nose)} {lips} {chin_line(portrait.chin)} {throat} z"
  die.mound(profile, 1.5, dome: 4.0, spread: 11, bevel: 2.6)
  model_bones(edit die, portrait)
  model_nose(edit die, portrait.nose)
  model_mouth(edit die, portrait.look)
  model_eye(edit die, portrait.look)
  if portrait.look == :aged { add_wrinkles(edit die) }
}

fn model_bones(edit die: Die, portrait: Portrait) {
  (chin_x, chin_y) = chin_tip(portrait.chin)

  // The neck lies lower than the jaw, and has a long muscle that runs down from behind the ear.
  die.hollow(
    "-9,2! -3,17 6,24 {chin_x - 3.0},{chin_y + 5.0}! 34,40! 30,70! -50,60! -46,14! z",
    1.3,
    7.0,
  )
  die.swell(at(-4, 35, turn: 66), vec2(26, 7), 0.9)

  die.swell(at(15, -24), vec2(15, 13), 0.5)
  die.swell(at(4, -17), vec2(12, 10), -0.4)
  die.swell(at(13, 2, turn: 15), vec2(15, 10), if portrait.look == :merry { 1.3 } else { 0.8 })
  die.swell(at(9, 13), vec2(11, 10), if portrait.chin == :double { 0.6 } else { -0.3 })
  die.swell(at(chin_x, chin_y), vec2(7.5, 6.5), 0.9)
  die.swell(at(20.5, -9), vec2(10, 6.5), -1.6)
}

fn model_nose(edit die: Die, nose: Nose) {
  wing: F32 = if nose == :broad { 4.8 } else { 3.9 }
  die.swell(at(28, -2, turn: 62), vec2(10, 4), 0.4)
  die.swell(at(26.4, 2.8), vec2(wing + 0.6, wing), 0.75)
  crease = "25.6,-0.6 23,1.4 22.8,4.4 25.4,5.9"
  die.groove(crease, [0.3, 0.9, 0.5], fullness: 0.45)
  nostril = "26.2,4.9 28,4.1 30.2,4.2"
  die.groove(nostril, [0.5, 0.9, 0.3], fullness: 0.7)
}

// The corner of the mouth is what makes a face stern or merry.
table mouth_corner(look: Look) -> F32 {
  :calm  => 13.6
  :stern => 15.4
  :merry => 11.4
  :aged  => 14.6
}

fn model_mouth(edit die: Die, look: Look) {
  corner = mouth_corner(look)
  die.swell(at(25.6, 11.4, turn: -14), vec2(6.5, 2.8), 0.45)
  die.swell(at(25.2, 15.2, turn: 8), vec2(5.5, 3), 0.5)
  die.swell(at(23.5, 19), vec2(6, 2.6), -0.25)
  die.swell(at(19.4, corner), vec2(3.5, 4), -0.25)
  die.groove("27.6,13 23.6,13.2 19.8,{corner}", [0.8, 0.75, 0.5], fullness: 0.7)
  if look != :calm { die.swell(at(19.6, 8, turn: -58), vec2(8, 2), -0.35) }
}

table eyebrow(look: Look) -> Str {
  :calm  => "25,-14 19,-15.8 11,-12.8"
  :stern => "25.2,-11.8 19,-14.6 11,-15"
  :merry => "24.8,-15 18.6,-17.2 11,-13"
  :aged  => "25,-14.6 19,-15 11,-11.4"
}

fn model_eye(edit die: Die, look: Look) {
  die.ridge(eyebrow(look), [1.5, 1.6, 0.4], fullness: 0.4, blend: :add)
  die.swell(at(18.6, -8.2), vec2(6, 4.4), 1.1)
  opening = "13.4,-7.8! 17.6,-10 21.8,-9.8! 21.2,-6.4! 17.6,-6.3 z"
  die.plate(opening, 0.45, bevel: 0.6, blend: :cut)
  die.bead(vec2(19.7, -8.3), 1.75, fullness: 0.3, blend: :add)
  die.bead(vec2(20.1, -8.4), 0.85, fullness: 0.7, blend: :cut)
  upper_lid = "12.2,-7.6 17.4,-10.7 22.4,-10.1"
  die.ridge(upper_lid, [0.4, 0.95, 0.8], fullness: 0.6, blend: :add)
  lower_lid = "14,-7.1 17.6,-5.7 21.3,-5.8"
  die.ridge(lower_lid, [0.3, 0.7, 0.6], fullness: 0.4, blend: :add)
}

fn add_wrinkles(edit die: Die) {
  forehead = "23.6,-20 18,-21.4 12,-20; 22,-24.4 17,-25.6 12,-24.6"
  eye = "11,-7.6 6.6,-9; 11.4,-6 7.4,-4.4; 21,-3.4 16.6,-2.6 12.8,-4.4"
  cheek = "22,3 17.6,9 16.2,17; 11,7 9.4,14 11.6,22"
  die.groove("{forehead}; {eye}; {cheek}", [0.3, 0.9, 0.3], fullness: 0.3)
}

table ear_line(kin: Kin) -> Str {
  :human => "-1.6,-4.6 -5.6,-8.8 -10.4,-6.4 -10.6,0.4 -7,5.6 -4,8.4 -1.4,6"
  :elf   => "-1.6,-4 -8,-10.6 -20,-19! -14,-4 -8,4.6 -4,8 -1.4,5.6"
  :orc   => "-1.6,-4.6 -8,-8.4 -20,-9.6! -13.6,0.4 -8,6 -4,8.6 -1.4,6"
}

// The ear goes on after the hair, so that it shows through.
pub fn add_ear(edit die: Die, kin: Kin) {
  rim = ear_line(kin)
  die.plate("{rim} z", 0.3, bevel: 1.0, blend: :over(0.2))
  die.ridge(rim, [0.7, 1.3, 1.2, 1.2, 1.6], fullness: 0.6, blend: :over(0.35))
  inner_fold = "-5,-5.4 -7.6,-2.6 -6.8,1.6 -4.4,4"
  die.ridge(inner_fold, [0.5, 1.0, 0.7], fullness: 0.6, blend: :add)
  die.bead(vec2(-3.6, 0), 2.4, fullness: 0.5, blend: :cut)
  die.bead(vec2(-1.2, 0.6), 1.4, fullness: 0.5, blend: :over(0.3))
}

pub fn add_tusk(edit die: Die) {
  tusk = "22.4,14.4 23.8,9.4 21.2,3.4"
  die.ridge(tusk, [2.5, 2.0, 0.4], fullness: 0.7, blend: :over(1.5))
  lower_lip = "18.4,14.6 23,16.6 29,15.6"
  die.ridge(lower_lip, [0.8, 2.2, 2.0], fullness: 0.6, blend: :over(1.3))
}
