import ./helpers { listing }

fn groups_of(lines: Str) -> List<List<Size>> { small_groups(Problem(listing(9, lines))) }

test "a group follows a chain of treatments back, as far as eight samples" {
  chain = "test: Pull; days: 1; needs: wet; test: Soak; days: 1; needs: worn; leaves: wet;"
    + "test: Noise; days: 1; test: Slam; days: 1; leaves: worn; samples:"
  expect groups_of("{chain} 6") == [[0, 1, 3], [1, 3], [2], [3]]
  expect groups_of("{chain} 7") == [[1, 3], [2], [3]]
}

test "a series brings the treatment that it starts from, and a second one if there's room" {
  tests = """
    test: Soak; days: 1; leaves: wet
    test: Before; days: 1; needs: wet
    test: Slam; days: 1; accepts: wet; leaves: worn
    test: After; days: 1; needs: wet, worn
    same unit: Before, Slam, After
    test: Wear; days: 1; leaves: worn; samples:
    """

  expect groups_of("{tests} 4") == [[0], [0, 1, 2], [2]]
  expect groups_of("{tests} 5") == [[0], [0, 1], [2]]
}
