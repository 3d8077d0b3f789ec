import ./samples { at, sample_chart }

test "draws each thing at its coordinates" {
  var picture = Canvas()
  picture.mark_things(sample_chart)
  picture.mark(at(-3, 5), "@")
  expect picture.lines().join("\n") == """
      8N .   .   .   .   .   .   .   3   .   .   .   .   .   2   .
      7N
      6N .   .   .   .   .   .   .   .   .   .   .   .   .   .   .
      5N                       @
      4N .   .   .   .   .   .   .   .   .   .   B   .   .   .   .
      3N
      2N .   .   .   .   .   .   .   .   .   .   .   .   .   .   .
      1N
       0 .   .   .   C   .   .   .   H   .   .   .   .   .   1   .
      1S
      2S .   .   .   .   .   .   .   .   .   .   .   .   .   .   .
      3S
      4S .   .   .   .   .   .   .   .   .   .   R   .   .   .   .
      5S
      6S .   .   .   .   .   .   .   .   .   .   .   .   .   .   .
      7S
      8S .   .   .   .   T   .   .   .   .   .   .   .   .   .   .
            12W      8W      4W      0       4E      8E     12E
    """
}

// A game can't take the ant this far, or even its count.
type Far = Int where -9999 <= it <= 9999

test "a stray ant is always in the picture, which fits a terminal" (east: Far, north: Far) {
  var picture = Canvas()
  picture.mark(at(east, north), "@")
  lines = picture.lines()
  expect lines.count(line => line.contains("@")) == 1
  expect lines.size <= 34 and lines.all(line => line.size <= 80)
}
