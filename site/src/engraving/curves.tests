test "a line between corners is straight" {
  [line] = lines_of("0,0 10,0! 10,10") else panic("there should be one line")
  expect line.first() == some(vec2(0, 0)) and line.last() == some(vec2(10, 10))
  expect line.all(point => point.y == 0.0 or point.x == 10.0)
}

test "four smooth points make a closed line that's nearly a circle" {
  line = lines_of("10,0 0,10 -10,0 0,-10 z")[0]
  expect line.first() == line.last()
  expect line.all(point => 9.7 < point.length() < 10.1)
}

test "a semicolon begins another line" {
  expect lines_of("0,0 1,1; 2,2 3,3").map(line => line[0]) == [vec2(0, 0), vec2(2, 2)]
  expect lines_of("").is_empty()
}

test "stations are spaced by distance, and not by the points that were written" {
  found = stations(lines_of("0,0 2,0! 20,0")[0], 5)
  expect found.map(station => station.at.x.round()) == [0.0, 5.0, 10.0, 15.0, 20.0]
  expect found.all(station => station.along.x > 0.999)
}
