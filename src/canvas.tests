import ./samples { at, sample_chart }

test "draws each thing at its coordinates" {
  var picture = Canvas()
  picture.mark_things(sample_chart)
  picture.mark(at(-3, 5), "@")
  expect picture.lines().join("\n") == """
      8N .   .   .   .   .   .   .   3   .   .   .   .   .   2   .
      7N
      6N .   .   .   .   .   .   .   .   .   .   .   .   .   .   .
      5N                       @
      4N .   .   .   .   .   .   .   .   .   .   B   .   .   .   .
      3N
      2N .   .   .   .   .   .   .   .   .   .   .   .   .   .   .
      1N
       0 .   .   .   C   .   .   .   H   .   .   .   .   .   1   .
      1S
      2S .   .   .   .   .   .   .   .   .   .   .   .   .   .   .
      3S
      4S .   .   .   .   .   .   .   .   .   .   R   .   .   .   .
      5S
      6S .   .   .   .   .   .   .   .   .   .   .   .   .   .   .
      7S
      8S .   .   .   .   T   .   .   .   .   .   .   .   .   .   .
            12W      8W      4W      0       4E      8E     12E
    """
}

// A game can't take the ant this far, or even its count.
type Far = Int where -9999 <= it <= 9999

test "a stray ant is always in the picture, which fits a terminal" (east: Far, north: Far) {
  var picture = Canvas()
  picture.mark(at(east, north), "@")
  lines = picture.lines()
  expect lines.count(line => line.contains("@")) == 1
  expect lines.size <= 34 and lines.all(line => line.size <= 80)
}

type Near = Int where -2 <= it <= 2
type Stray = Int where 0 <= it <= 400

// The picture with every mark rubbed out but those of the nest, the crumbs and the ant.
fn without_landmarks(picture: Canvas) -> List<Text> {
  picture.lines().map(line => {
    var kept = ""
    for byte in line.bytes {
      kept.push(if "RCBT.".has(byte) { ' ' } else { byte })
    }

    kept.trim_end()
  })
}

// Each landmark is by the nest or a crumb, and the ant's distance sets the zoom.
test "no landmark hides the nest or a crumb, at any zoom" (
  offsets: [(Near, Near); 4],
  east: Stray,
) {
  ground = [nest, at(11, 0), at(11, 6), at(0, 6)]
  var crowded = Chart { crumbs: [ground[1], ground[2], ground[3]], landmarks: ground }
  for index, offset in offsets {
    crowded.landmarks[index] = ground[index].plus(at(offset.0, offset.1))
  }

  var picture = Canvas(), bare = Canvas()
  picture.mark_things(crowded)
  for index, symbol in ["H", "1", "2", "3"] { bare.mark(ground[index], symbol) }
  picture.mark(at(east, 0), "@")
  bare.mark(at(east, 0), "@")
  expect without_landmarks(picture) == without_landmarks(bare)
}
