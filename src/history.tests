fn second(n: Int) -> Moment { Moment.from_seconds(n) }

fn drafted(number: Number, from: Int) -> Rating {
  Rating { number, takes_effect: second(from), source: :drafted(2027, 2) }
}

fn corrected(number: Number, from: Int) -> Rating {
  Rating { number, takes_effect: second(from), source: :corrected("New rig") }
}

test "a number applies from the moment that it takes effect" {
  var history = History(1000)
  expect history.add(drafted(1020, 10))
  expect history.at(second(-1)).number == 1000
  expect history.at(second(10) - 1ms).number == 1000
  expect history.at(second(10)).number == 1020
}

test "only a number with a reason may pass the limit" {
  var history = History(1049)
  expect not history.add(drafted(each(1028, 1070), 10))
  expect history.add(drafted(each(1029, 1069), 10))
  expect history.add(corrected(1500, 20))
}

test "a drafted number can't take effect before the one that it's measured against" {
  var history = History(1000)
  expect history.add(corrected(1500, 20))
  expect not history.add(drafted(1500, each(10, 20)))
}

test "a correction replaces what's still to come, or takes effect with it" {
  var history = History(1000)
  expect history.add(drafted(1010, 20)) and history.add(corrected(1200, each(10, 20)))
  expect history.at(second(9)).number == 1000
  expect history.at(second(20)).number == 1200
}

test "a history that's backdated, cut short or rewritten is noticed" {
  var later = History(1000)
  expect later.add(corrected(1200, 10))
  expect later.only_adds_after(History(1000), second(9))
  expect not later.only_adds_after(History(1000), second(10))
  expect not later.only_adds_after(History(1001), second(9))
  expect not History(1000).only_adds_after(later, second(9))
}
