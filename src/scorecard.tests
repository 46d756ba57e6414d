const rows: List<Row> = [
  Row { number: 1, heart: :tree, shore: :den, player: -1, computer: 38, reading: :haggler },
  Row { number: 2, heart: :chest, shore: :tree, player: 0, computer: -2, reading: :coward },
  Row { number: 3, reading: :boaster },
]

test "a dash fills a cell with nothing to give, and counts as 0" {
  expect text(rows, Memory.new(), has_tempers: false) == """
      crossing  heart  shore  your pearls  the computer's
             1  tree   den             -1              38
             2  chest  tree             0              -2
             3  -      -                -               -
        in all                         -1              36

    """
}

test "with tempers, each row has her reading, and the marks come below" {
  expect text(rows, Memory.new(), has_tempers: true) == """
      crossing  heart  shore  your pearls  the computer's  reading
             1  tree   den             -1              38  haggler
             2  chest  tree             0              -2  coward
             3  -      -                -               -  boaster
        in all                         -1              36

    Marks so far: haggler 0, boaster 0, coward 0.

    """
}
