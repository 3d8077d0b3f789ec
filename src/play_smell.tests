// While the ant smells the nest or a crumb's spot, its count is held at the certain place, and on
// legs that it could have.
import server/scenarios
import ./terminal { expect_transcript, with_tool }

// The other tests of seed 182 start after one or both of these runs.
test "a smell corrects a count that has gone wrong, and shows up a moved twig" with scenarios {
  transcript = """
    > nw 3
    You sense nothing but sand.
    That run ends at 3W 3N on stumps, 6W 6N on normal legs, 9W 9N on stilts.
    You believe you're at 6W 6N, on normal legs.
    From there, crumb 1 is 7W 1N, crumb 2 is 16E 5S, crumb 3 is 5W 11S.
    > se 2
    You smell the nest (1E 1S away), so you're certainly at 1W 1N.
    You see the twig (1N away). It has been moved!
    You believe you're at 1W 1N, on stumps.
    From there, crumb 1 is 12W 6N, crumb 2 is 11E, crumb 3 is 10W 6S.
    """
  with_tool(() => expect_transcript(182, transcript))
}

test "a correction can't move the count away from the nest that's smelled" with scenarios {
  transcript = """
    > {each("trust twig", "at 9e 9n")}
    You smell the nest, so you're certainly at 1W 1N.
    > map
    You smell the nest (1E 1S away), so you're certainly at 1W 1N.
    You see the twig (1N away). It has been moved!
    You believe you're at 1W 1N, on stumps.
    From there, crumb 1 is 12W 6N, crumb 2 is 11E, crumb 3 is 10W 6S.
    """
  with_tool(() => expect_transcript(182, transcript, after: ["nw 3", "se 2"]))
}

test "beside the nest, only the certain place and other legs are accepted" with scenarios {
  transcript = """
    > at 9e 9n
    You smell the nest, so you're certainly at 1W 1N.
    > trust rock
    You can't see the rock from here.
    > at 1w 1n
    You smell the nest (1E 1S away), so you're certainly at 1W 1N.
    You see the twig (1N away). It has been moved!
    You believe you're at 1W 1N, on stumps.
    From there, crumb 1 is 12W 6N, crumb 2 is 11E, crumb 3 is 10W 6S.
    > assume stilts
    You smell the nest (1E 1S away), so you're certainly at 1W 1N.
    You see the twig (1N away). It has been moved!
    You believe you're at 1W 1N, on stilts.
    From there, crumb 1 is 12W 6N, crumb 2 is 11E, crumb 3 is 10W 6S.
    """
  with_tool(() => expect_transcript(182, transcript, after: ["nw 3", "se 2"]))
}

test "a refusal names the crumb that's smelled, and the game goes on" with scenarios {
  transcript = """
    > e 5
    You see the bush (1S away)! Unless it has moved, you're at 5E.
    That run ends at 5E on stumps, 10E on normal legs, 15E on stilts.
    You believe you're at 10E, on normal legs.
    From there, crumb 1 is 2E 7S, crumb 2 is 3N, crumb 3 is 20W 5S.
    > n 1
    You smell crumb 2 (2N away), so you're certainly at 10E 1N.
    You see the bush (2S away). It has been moved!
    You believe you're at 10E 1N, on stumps.
    From there, crumb 1 is 2E 8S, crumb 2 is 2N, crumb 3 is 20W 6S.
    > trust bush
    You smell crumb 2, so you're certainly at 10E 1N.
    > at 5e 1n
    You smell crumb 2, so you're certainly at 10E 1N.
    > map
    You smell crumb 2 (2N away), so you're certainly at 10E 1N.
    You see the bush (2S away). It has been moved!
    You believe you're at 10E 1N, on stumps.
    From there, crumb 1 is 2E 8S, crumb 2 is 2N, crumb 3 is 20W 6S.
    > n 1
    You smell crumb 2 (1N away), so you're certainly at 10E 2N.
    You see the bush (3S away). It has been moved!
    You pick up crumb 2!
    You believe you're at 10E 2N, on stumps.
    From there, crumb 1 is 2E 9S, crumb 3 is 20W 7S.
    """
  with_tool(() => expect_transcript(53, transcript))
}

test "a refusal keeps the legs that were assumed" with scenarios {
  transcript = """
    > {each("trust bush", "at 5e 1n", "at 10e 2n", "at 0")}
    You smell crumb 2, so you're certainly at 10E 1N.
    > map
    You smell crumb 2 (2N away), so you're certainly at 10E 1N.
    You see the bush (2S away). It has been moved!
    You believe you're at 10E 1N, on stilts.
    From there, crumb 1 is 2E 8S, crumb 2 is 2N, crumb 3 is 20W 6S.
    """
  with_tool(() => expect_transcript(53, transcript, after: ["e 5", "n 1", "assume stilts"]))
}

test "an unmoved landmark can be trusted beside a crumb" with scenarios {
  transcript = """
    > se 4
    You smell crumb 1 (2E 1N away), so you're certainly at 8E 8S.
    You see the rock (3W 1N away), as your count expects.
    You believe you're at 8E 8S, on normal legs.
    From there, crumb 1 is 2E 1N, crumb 2 is 3E 16N, crumb 3 is 20W 12N.
    > trust rock
    You smell crumb 1 (2E 1N away), so you're certainly at 8E 8S.
    You see the rock (3W 1N away), as your count expects.
    You believe you're at 8E 8S, on normal legs.
    From there, crumb 1 is 2E 1N, crumb 2 is 3E 16N, crumb 3 is 20W 12N.
    > at 8e 7s
    You smell crumb 1, so you're certainly at 8E 8S.
    """
  with_tool(() => expect_transcript(148, transcript))
}

test "a correction to the certain place is made, and adopts the stride that fits" with scenarios {
  transcript = """
    > {each("trust rock", "at 8e 8s")}
    You smell crumb 1 (2E 1N away), so you're certainly at 8E 8S.
    You see the rock (3W 1N away), as your count expects.
    You believe you're at 8E 8S, on normal legs.
    From there, crumb 1 is 2E 1N, crumb 2 is 3E 16N, crumb 3 is 20W 12N.
    """
  with_tool(() => expect_transcript(148, transcript, after: ["se 4", "assume stilts"]))
}

test "the count can go anywhere before the first run, and over bare sand" with scenarios {
  transcript = """
    > at 2e
    You believe you're at 2E, on normal legs.
    From there, crumb 1 is 15W 7N, crumb 2 is 8E 1N, crumb 3 is 13W 5S.
    > nw 3
    You sense nothing but sand.
    That run ends at 1W 3N on stumps, 4W 6N on normal legs, 7W 9N on stilts.
    You believe you're at 4W 6N, on normal legs.
    From there, crumb 1 is 9W 1N, crumb 2 is 14E 5S, crumb 3 is 7W 11S.
    > at 3w 3n
    You sense nothing but sand.
    That run ends at 1W 3N on stumps, 4W 6N on normal legs, 7W 9N on stilts.
    You believe you're at 3W 3N, on normal legs.
    From there, crumb 1 is 10W 4N, crumb 2 is 13E 2S, crumb 3 is 8W 8S.
    """
  with_tool(() => expect_transcript(182, transcript))
}

test "the count is free again once the smell is left behind" with scenarios {
  transcript = """
    > s 5
    You see the cactus (3E 2S away), as your count expects.
    That run ends at 1W 4S on stumps, 1W 9S on normal legs, 1W 14S on stilts.
    You believe you're at 1W 4S, on stumps.
    From there, crumb 1 is 12W 11N, crumb 2 is 11E 5N, crumb 3 is 10W 1S.
    > at 0
    You see the cactus (3E 2S away)! Unless it has moved, you're at 1W 4S.
    By your count, the nest should be here. It isn't!
    That run ends at 1W 4S on stumps, 1W 9S on normal legs, 1W 14S on stilts.
    You believe you're at 0, on stumps.
    From there, crumb 1 is 13W 7N, crumb 2 is 10E 1N, crumb 3 is 11W 5S.
    """
  with_tool(() => expect_transcript(182, transcript, after: ["nw 3", "se 2"]))
}

test "a smell takes the count off legs that where rules out" with scenarios {
  transcript = """
    > w 6
    You see the twig (2W 3S away)! Unless it has moved, you're at 6W.
    That run ends at 6W on stumps, 12W on normal legs, 18W on stilts.
    You believe you're at 12W, on normal legs.
    From there, crumb 1 is 5N, crumb 2 is 25E 6S, crumb 3 is 2W 5S.
    > n 2
    You sense nothing but sand.
    By your count, crumb 1 should be here. It isn't!
    That run ends at 12W 2N on stumps, 12W 4N on normal legs, 12W 6N on stilts.
    You believe you're at 12W 4N, on normal legs.
    From there, crumb 1 is 1N, crumb 2 is 25E 10S, crumb 3 is 2W 9S.
    > n 1
    You smell crumb 1 (2N away), so you're certainly at 12W 3N.
    You believe you're at 12W 3N, on stumps.
    From there, crumb 1 is 2N, crumb 2 is 25E 9S, crumb 3 is 2W 8S.
    > where
    1. 12W 3N on stumps (needs 2 tricks)
    The twig has been moved.
    Your count is number 1.
    > n 2
    You smell crumb 1 (right here), so you're certainly at 12W 5N.
    You pick up crumb 1!
    You believe you're at 12W 5N, on stumps.
    From there, crumb 2 is 25E 11S, crumb 3 is 2W 10S.
    """
  with_tool(() => expect_transcript(156, transcript, :easy))
}

test "ruled-out legs give way to number 1, but assume is obeyed" with scenarios {
  transcript = """
    > nw 5
    You sense nothing but sand.
    By your count, crumb 1 should be here. It isn't!
    That run ends at 5W 5N on stumps, 10W 10N on normal legs, 15W 15N on stilts.
    You believe you're at 10W 10N, on normal legs.
    From there, crumb 1 is 1W 2S, crumb 2 is 1W 15S, crumb 3 is 23E 6S.
    > se 5
    You smell the nest (right here), so you're certainly at 0.
    You believe you're at 0, on stilts.
    From there, crumb 1 is 11W 8N, crumb 2 is 11W 5S, crumb 3 is 13E 4N.
    > nw 5
    You sense nothing but sand.
    That run ends at 5W 5N on stumps, 10W 10N on normal legs, 15W 15N on stilts.
    You believe you're at 15W 15N, on stilts.
    From there, crumb 1 is 4E 7S, crumb 2 is 4E 20S, crumb 3 is 28E 11S.
    > se 5
    You smell the nest (right here), so you're certainly at 0.
    You believe you're at 0, on stilts.
    From there, crumb 1 is 11W 8N, crumb 2 is 11W 5S, crumb 3 is 13E 4N.
    > where
    1. 0 on stilts (needs 1 trick)
    2. 0 on stumps (needs 3 tricks)
    Your count is number 1.
    > assume normal
    You smell the nest (right here), so you're certainly at 0.
    You believe you're at 0, on normal legs.
    From there, crumb 1 is 11W 8N, crumb 2 is 11W 5S, crumb 3 is 13E 4N.
    > at 0
    You smell the nest (right here), so you're certainly at 0.
    You believe you're at 0, on stilts.
    From there, crumb 1 is 11W 8N, crumb 2 is 11W 5S, crumb 3 is 13E 4N.
    > assume stumps
    You smell the nest (right here), so you're certainly at 0.
    You believe you're at 0, on stumps.
    From there, crumb 1 is 11W 8N, crumb 2 is 11W 5S, crumb 3 is 13E 4N.
    > at 0
    You smell the nest (right here), so you're certainly at 0.
    You believe you're at 0, on stilts.
    From there, crumb 1 is 11W 8N, crumb 2 is 11W 5S, crumb 3 is 13E 4N.
    """
  with_tool(() => expect_transcript(206, transcript))
}
