// A landmark that a smell shows to be out of place is called moved, for good.
import server/scenarios
import ./terminal { expect_transcript, with_tool }

test "a landmark that's been called moved stays so, and can't be trusted" with scenarios {
  transcript = """
    > trust twig
    You smell the nest, so you're certainly at 1W 1N.
    > sw 1
    You smell the nest (2E away), so you're certainly at 2W.
    You see the twig (1E 2N away). It has been moved!
    You believe you're at 2W, on stumps.
    From there, crumb 1 is 11W 7N, crumb 2 is 12E 1N, crumb 3 is 9W 5S.
    > w 1
    You see the twig (2E 2N away). It has been moved!
    That run ends at 3W on stumps, 4W on normal legs, 5W on stilts.
    You believe you're at 3W, on stumps.
    From there, crumb 1 is 10W 7N, crumb 2 is 13E 1N, crumb 3 is 8W 5S.
    > trust twig
    The twig has been moved.
    > at 7w 4s
    You see the twig (2E 2N away). It has been moved!
    That run ends at 3W on stumps, 4W on normal legs, 5W on stilts.
    You believe you're at 7W 4S, on stumps.
    From there, crumb 1 is 6W 11N, crumb 2 is 17E 5N, crumb 3 is 4W 1S.
    > trust twig
    The twig has been moved.
    """
  with_tool(() => expect_transcript(182, transcript, after: ["nw 3", "se 2"]))
}

test "a landmark that's been called moved isn't missed at its old place" with scenarios {
  transcript = """
    > sw 4
    You sense nothing but sand.
    That run ends at 5W 3S on stumps, 9W 7S on normal legs, 13W 11S on stilts.
    You believe you're at 5W 3S, on stumps.
    From there, crumb 1 is 8W 10N, crumb 2 is 15E 4N, crumb 3 is 6W 2S.
    > trust twig
    You can't see the twig from here.
    """
  with_tool(() => expect_transcript(182, transcript, after: ["nw 3", "se 2"]))
}
