import ./house { Act }

// It goes coat, post, fern, cup, record, tap, chair, fire, stairs, cat, bath, and has 22 minutes.
const first_night = Night(1)

fn telling(things: [Thing]) -> Account {
  var account = Account()
  for thing in things { account.recall(first_night.act(thing)) }
  account
}

test "the right thing done the wrong way is out of register" {
  var account = Account()
  expect fit(first_night, account, :coat) == :unexplained
  account.recall(Act { thing: :coat, way: :first })
  expect fit(first_night, account, :coat) == :wrong_way
  account.recall(Act { thing: :coat, way: :third })
  expect fit(first_night, account, :coat) == :in_register
}

test "a skipped act holds up what follows, until it's told or disowned" {
  var account = telling([:coat, :post, :cup, :record])
  expect fit(first_night, account, :cup) == :unexplained_mark
  expect fit(first_night, account, :record) == :after_a_gap
  if each(true, false) {
    account.disown(:fern)
  } else {
    account.recall(first_night.act(:fern))
    account.reorder(:fern, 2)
  }

  expect fit(first_night, account, :cup) == :in_register
  expect fit(first_night, account, :record) == :in_register
}

test "an act may end on the stroke of midnight, but not after it" {
  var account = telling(first_night.order[..11])
  expect fit(first_night, account, :cat) == :in_register
  expect fit(first_night, account, :bath) == :past_midnight
  account.disown(:chair)
  expect fit(first_night, account, :bath) == :past_midnight
  account.disown(:tap)
  expect fit(first_night, account, :bath) == :in_register
}

test "a room is settled once all of its things are" {
  expect not is_room_settled(first_night, telling([:coat]), :hall)
  expect is_room_settled(first_night, telling([:coat, :post]), :hall)
  expect not is_complete(first_night, telling(first_night.order))
}
