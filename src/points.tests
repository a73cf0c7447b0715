test read_hundredths {
  "2"     => 200
  "0.5"   => 50
  "-1.25" => -125
  "0.125" => none
  "two"   => none
  ""      => none
}

test text {
  2000 => "20"
  50   => "0.5"
  0    => "0"
  -125 => "-1.25"
}

test "points read back as they were written" (points: Points) {
  expect read_hundredths(text(points)) == points
}
