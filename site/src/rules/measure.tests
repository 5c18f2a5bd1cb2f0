test "a cloth is measured by its longest and shortest sections, wherever they are" {
  bolt = Cloth([600, 601, 612, 600, 600, 600, 600, 600, 600, 600, 600, 593])
  expect (shortest(bolt), longest(bolt), spread(bolt)) == (593, 612, 19)
  expect average(bolt) == 600.5
}

test "each grade includes its own limit" {
  spreads: List<Size> = [0, 14, 15, 22, 23, 32, 33, 50, 51, 220]
  expect spreads.map(it => grade(it).stars) == [5, 5, 4, 4, 3, 3, 2, 2, 1, 1]
}
