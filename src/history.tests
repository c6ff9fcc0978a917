fn second(n: Int) -> Moment { Moment.from_seconds(n) }

fn drafted(number: Number, from: Int) -> Rating {
  Rating { number, takes_effect: second(from), source: :drafted(2027, 2) }
}

fn corrected(number: Number, from: Int) -> Rating {
  Rating { number, takes_effect: second(from), source: :corrected("New rig") }
}

test "a number applies from the moment that it takes effect" {
  var history = History(1000)
  expect history.add(drafted(1020, 10))
  expect history.at(second(-1)).number == 1000
  expect history.at(second(10) - 1ms).number == 1000
  expect history.at(second(10)).number == 1020
}

test "only a number with a reason may pass the limit" {
  var history = History(1049)
  expect not history.add(drafted(each(1028, 1070), 10))
  expect history.add(drafted(each(1029, 1069), 10))
  expect history.add(corrected(1500, 20))
}

test "a drafted number can't take effect before the one that it's measured against" {
  var history = History(1000)
  expect history.add(corrected(1500, 20))
  expect not history.add(drafted(1500, each(10, 20)))
}

test "a correction replaces what's still to come, or takes effect with it" {
  var history = History(1000)
  expect history.add(drafted(1010, 20)) and history.add(corrected(1200, each(10, 20)))
  expect history.at(second(9)).number == 1000
  expect history.at(second(20)).number == 1200
}

test "a history that's backdated, cut short or rewritten is noticed" {
  var later = History(1000)
  expect later.add(corrected(1200, 10))
  expect later.only_adds_after(History(1000), second(9))
  expect not later.only_adds_after(History(1000), second(10))
  expect not later.only_adds_after(History(1001), second(9))
  expect not History(1000).only_adds_after(later, second(9))
}

fn withdraw(edit history: History, from: Int) -> Bool {
  position = history.last_correction() else panic("there's one left")
  history.withdraw(position, Ending { at: second(from), reason: "Wrong boat" })
}

test "a withdrawn correction applies until it ends, and then what it replaced does" {
  var history = History(1000)
  expect history.add(drafted(1010, 30)) and history.add(corrected(1200, 10))
  expect withdraw(edit history, 20)
  expect [9, 10, 19, 20, 30].map(n => history.at(second(n)).number)
    == [1000, 1200, 1200, 1000, 1010]
  expect history.latest() == drafted(1010, 30) and history.last_correction() is none
}

test "the limit isn't measured from a withdrawn correction, whenever that was to take effect" {
  var history = History(1000)
  expect history.add(corrected(1200, each(10, 20, 99))) and withdraw(edit history, 20)
  from = each(15, 20, 30)
  expect not history.add(drafted(1200, from))
  expect history.add(drafted(1020, from))
}

test "a correction can't end before a list that would then pass the limit" {
  var history = History(1000)
  expect history.add(corrected(1021, 10)) and history.add(drafted(1021, 20))
  earlier = copy history
  expect not withdraw(edit history, each(5, 10, 19)) and history == earlier
  expect withdraw(edit history, each(20, 21))
}

test "an ending that's backdated, moved or taken back is noticed" {
  var standing = History(1000)
  expect standing.add(corrected(1200, 10))
  var ended = copy standing, moved = copy standing
  expect withdraw(edit ended, 20) and withdraw(edit moved, 30)
  expect ended.only_adds_after(standing, second(19))
  expect not ended.only_adds_after(standing, second(20))
  expect not moved.only_adds_after(ended, second(19))
  expect not standing.only_adds_after(ended, second(19))
}
