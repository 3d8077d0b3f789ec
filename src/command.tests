import ./samples { at }

test "every run can be typed in three ways" (run: Run) {
  expect parse_ant("{run.direction.short} {run.steps}") == :run(run)
  expect parse_ant("{run.direction.short}{run.steps}") == :run(run)
  expect parse_ant(" {run.direction.name}   {run.steps} ") == :run(run)
}

test "every run can be tried in the same three ways" (run: Run) {
  expect parse_ant("try {run.direction.short} {run.steps}") == :preview(run)
  expect parse_ant("try {run.direction.short}{run.steps}") == :preview(run)
  expect parse_ant(" try  {run.direction.name}   {run.steps} ") == :preview(run)
}

test "nothing but a run can be tried" {
  rest = each("", " ne", " 4", " ne 13", " ne 4 4", " log", " at 4e", " try ne 4", "ne 4", "ne4")
  expect parse_ant("try{rest}") is none
}

test "a place can be typed as it's printed" (east: i8, north: i8) {
  expect parse_ant("at {at(east, north).label().lower_ascii()}") == :at(at(east, north))
}

test "the ant's other commands" {
  expect parse_ant(each("trust rock", "trust r")) == :trust(:rock)
  expect parse_ant("assume stilts") == :assume(:stilts)
  expect parse_ant("log") == :log
}

test "where can only be followed by all" {
  expect parse_ant("where") == :survey(false) and parse_ant(" where  all") == :survey(true)
  expect parse_ant(each("where now", "where 2", "where all all", "whereall", "where4")) is none
}

test "a pick is a pick, whatever follows it" {
  expect parse_ant(" pick  12") == :pick(12)
  expect parse_ant(each("pick", "pick x", "pick 1 2", "pick 1.0", "pick 99999999999999999999"))
    == :pick(none)
  expect parse_ant(each("pick2", "picks 2")) is none
}

test "the trickster's commands" {
  expect parse_trickster(each("p", "pass")) == :pass
  expect parse_trickster("stumps") == :play(:legs(:stumps))
  expect parse_trickster(each("move twig nw 6", "move t northwest 6"))
    == :play(:move(:twig, :northwest, 6))
}

test "back is the trickster's alone, and nothing can follow it" {
  expect parse_trickster(each("back", " back ")) == :back
  expect parse_trickster(each("back 2", "back back", "back p", "back2", "b")) is none
  expect parse_ant("back") is none
}

test "numbers out of range are refused" {
  expect parse_ant(each("n 0", "n 13", "n -1", "n 99999999999999999999", "at 1000e")) is none
  expect parse_ant("at -9223372036854775808w") is none
  expect parse_trickster(each("move rock n 0", "move rock n 7")) is none
}

test "nonsense is refused" {
  line = each("", "n", "4", "up 4", "n 4 4", "é4", "at 4é", "at e", "trust nest", "move nest n 1")
  expect parse_ant(line) is none and parse_trickster(line) is none
}

test "no text makes a parser panic" (text: Text) {
  line = "{each("", "at ", "n", "pick ", "try ", "try n", "move rock n ")}{text}"
  _ = parse_ant(line)
  _ = parse_trickster(line)
}
