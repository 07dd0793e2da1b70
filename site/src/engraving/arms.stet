// Engraves an emblem and its surround. Every emblem is drawn to fit in a circle of radius 58.
import shading { vec2 }
import ../rules/emblem { Emblem, Surround }
import ./beasts
import ./birds
import ./curves { lines_of, stations }
import ./devices
import ./die { Die }
import ./ornament
import ./placement { Placement, along, at }

pub fn engrave_arms(edit die: Die, emblem: Emblem, surround: Surround) {
  match surround {
    :open => {}
    :ring => add_ring(edit die)
    :wreath => die.on_both_sides(add_branch)
    :shield => add_shield(edit die)
  }

  die.within(room_inside(surround), (edit inside) => engrave_emblem(edit inside, emblem))
}

table room_inside(surround: Surround) -> Placement {
  :open   => at(0, 0, scale: 1.04)
  :ring   => at(0, 0, scale: 0.92)
  :wreath => at(0, -2, scale: 0.76)
  :shield => at(0, -1, scale: 0.7)
}

fn engrave_emblem(edit die: Die, emblem: Emblem) {
  match emblem {
    :lion => beasts.lion(edit die)
    :dragon => beasts.dragon(edit die)
    :eagle => birds.eagle(edit die)
    :owl => birds.owl(edit die)
    :stag => beasts.stag(edit die)
    :kraken => beasts.kraken(edit die)
    :castle => devices.castle(edit die)
    :ship => devices.ship(edit die)
    :oak => devices.oak(edit die)
    :sun => devices.sun(edit die)
    :rose => devices.rose(edit die)
    :keys => devices.keys(edit die)
  }
}

fn add_ring(edit die: Die) {
  die.around(64, (edit part) => {
    part.ridge("-2.6,-60.6 0,-59.6 2.6,-58.4", [0.9, 1.6, 0.9], fullness: 0.9)
  })
}

fn add_branch(edit die: Die) {
  stem = "-9,59 8,53 38,37 53,0 43,-31 22,-48"
  die.ridge(stem, [1.0, 0.7])
  for station in reverse stations(lines_of(stem)[0], 14)[1..] {
    die.within(along(station.at, station.along), (edit sprig) => {
      for turn in [F32(-36), 24] { ornament.leaf(edit sprig, at(0, 0, scale: 1.35, turn: turn)) }
      sprig.bead(vec2(9, -1.2), 1.3, blend: :over(0.9))
    })
  }
}

fn add_shield(edit die: Die) {
  shield = "-43,-43! 0,-45 43,-43! 43,4 29,40 0,61! -29,40 -43,4 z"
  die.plate(shield, 1.0)
  die.ridge(shield, [1.6], fullness: 0.6, blend: :add)
  die.settle(0.5)
  die.on_both_sides((edit half) => ornament.trefoil(edit half, at(47, -4, scale: 1.1, turn: 90)))
  ornament.trefoil(edit die, at(0, -48, scale: 1.1))
}
