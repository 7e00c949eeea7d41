import ./src/samples { at }

test "late and repeated fixes come back once, in time order" {
  var store = Store.new()
  store.add(7, [at(9, 52.0, 4.0), at(5, 51.0, 4.0)])
  store.add(7, [at(1, 50.0, 4.0), at(9, 52.0, 4.0)])
  expect store.fixes(7) == [at(1, 50.0, 4.0), at(5, 51.0, 4.0), at(9, 52.0, 4.0)]
}

test "each bird has its own fixes, and an empty upload makes no bird" {
  var store = Store.new()
  store.add(7, [at(1, 50.0, 4.0)])
  store.add(-2, [at(1, 10.0, 4.0)])
  store.add(3, [])
  expect store.birds() == [-2, 7]
  expect store.fixes(-2) == [at(1, 10.0, 4.0)] and store.fixes(3) == []
}

test "an upload with an invalid fix is refused whole" {
  bad = each(
    at(2, 90.0000001, 0.0),
    at(2, -90.0000001, 0.0),
    at(2, 0.0, 180.0000001),
    at(2, 0.0, -180.0000001),
    Fix { ..at(2, 0.0, 0.0), time: 1_799_366_400_000 },
    Fix { ..at(2, 0.0, 0.0), time: Int.min_value() },
  )

  var store = Store.new()
  expect store.add(7, [at(1, 50.0, 4.0), bad]) fails InvalidFix { index: 1 }
  expect store.birds() == []
}

test "the poles and both names of the date line are valid" {
  expect at(0, each(-90.0, 90.0), each(-180.0, 180.0)).is_valid()
}
