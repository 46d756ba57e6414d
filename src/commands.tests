test "the monkey names the topics of the cards to show" {
  expect parse("show pulse", :monkey) == :show([:pulse])
  expect parse("  SHOW Gaze,pa ", :monkey) == :show([:gaze, :parrot])
  expect parse("b b pu", :monkey) == :show([:branch, :pulse])
  expect parse(each("silent", "stay silent", "silence", "s"), :monkey) == :show([])
}

test "a slip of the fingers is never taken for silence, or for part of a move" {
  expect parse(each("show", "show pulse gase", "p", "silent pulse", "ask pulse", "den"), :monkey)
    is none
  expect parse(each("", " \t"), :monkey) == :next
}

test "the crocodile names one topic or one shore" {
  expect parse(each("ask gaze", "ask about gaze", "g"), :crocodile) == :move(:ask(:gaze))
  expect parse(each("swim den", "swim to den", "d"), :crocodile) == :move(:swim(:den))
  expect parse("tree", :crocodile) == :move(:swim(:tree))
}

test "the crocodile can't give a monkey's command, or two at once" {
  expect parse(each("silent", "show pulse", "ask pulse gaze", "ask den", "swim", "p"), :crocodile)
    is none
}

test "either player can look things up or leave" {
  role = each(Role.all)
  expect parse("cards", role) == :look_up(:cards)
  expect parse("?", role) == :look_up(:help)
  expect parse("Quit", role) == :quit
}

test "score is typed in full and by itself, in any case of letters" {
  role = each(Role.all)
  expect parse(each("score", "SCORE", " Score "), role) == :score
  expect parse(each("sc", "scor", "scores", "score pulse", "show score"), role) is none
}

test "no line gives a player the other role's move" (line: Text) {
  expect parse(line, :monkey) is not some(:move(_))
  expect parse(line, :crocodile) is not some(:show(_))
}
