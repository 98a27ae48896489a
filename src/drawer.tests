import ./samples { drawer_of, ohms }
import ./tolerance { Rated }

const small: Part = :resistor(Rated { nominal: 100_000_000 })
const large: Part = :resistor(Rated { nominal: 900_000_000 })

test "the list totals each part for the run" {
  drawer = Drawer { counts: Map.of_pairs([(small, 10), (large, 7)]) }
  expect drawer.parts_list([small, large, small], 5) == [
    Line { part: small, per_board: 2, for_run: 10, held: 10 },
    Line { part: large, per_board: 1, for_run: 5, held: 7 },
  ]
}

test "a run that's one part short has no list" {
  drawer = Drawer { counts: Map.of_pairs([(small, 9)]) }
  expect drawer.parts_list([small, small], 5) is none
  expect drawer.parts_list([large], 1) is none
  expect drawer.parts_list([small, small], Int.max_value()) is none
}

test "a sample keeps every trimmer, and some of each tolerance that there's enough of" {
  var drawer = drawer_of([60, 10, 50, 20, 40, 30], [100, 200, 500], 4)
  var sample = drawer_of([10, 40], [100, 200, 500], 4)
  drawer.counts[:resistor(ohms(5))] = 3
  drawer.counts[:resistor(ohms(25, 0))] = 9
  sample.counts[:resistor(ohms(25, 0))] = 9
  expect drawer.sample(2, 4) == sample
}
