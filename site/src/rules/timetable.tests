import ./towns { Sight }

fn summary(bags: [Bag]) -> List<(Town, Day, Day)> {
  bags.map(bag => (bag.to, bag.leaves, bag.arrives))
}

test "each line out of a town offers its next bag, and tonight's counts" {
  expect summary(next_bags(:farthing, 1))
    == [(:brine, 1, 2), (:marram, 1, 2), (:inkle, 1, 2), (:dimity, 2, 3)]
}

test "the timetable starts again each Monday, and a long crossing takes two nights" {
  expect summary(next_bags(:hush, 6)) == [(:gannet, 7, 8), (:lull, 7, 8), (:inkle, 9, 11)]
}

test "every line runs both ways each week" {
  line = each(Line.all)
  day = each(1..=7)
  expect next_bag(line.a, line.b, day)?.line == line
  expect next_bag(line.b, line.a, day)?.line == line
}

test "no town is next to both of a sight's towns, so a hint has one answer" {
  town = each(Town.all)
  sight = each(Sight.all)
  expect next_bags(town, 1).count(bag => bag.to.sight == sight) <= 1
}
