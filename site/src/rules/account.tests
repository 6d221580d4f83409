const coat = Act { thing: :coat, way: :first }
const cup = Act { thing: :cup, way: :second }
const chair = Act { thing: :chair, way: :third }

fn told() -> Account {
  var account = Account()
  for act in [coat, cup, chair] { account.recall(act) }
  account
}

test "disowning gives the minutes back, however often it's said" {
  var account = told()
  expect account.your_minutes() == 8
  account.disown(:cup)
  account.disown(:cup)
  expect account.story == [coat, chair] and account.disowned == [:cup]
  expect account.your_minutes() == 4 and account.their_minutes() == 4
}

test "owning up to something takes it from the other figure" {
  var account = told()
  account.disown(:cup)
  account.recall(cup)
  expect account.story == [coat, chair, cup] and account.disowned.is_empty()
}

test "a second thought keeps its place in the story" {
  var account = told()
  other_cup = Act { thing: :cup, way: :first }
  account.recall(other_cup)
  expect account.story == [coat, other_cup, chair]
}

test "a recollection moves within the story, and never off its ends" {
  var account = told()
  account.reorder(:coat, 2)
  expect account.story == [cup, chair, coat]
  account.reorder(:coat, each(-1, 3))
  account.reorder(:bath, 0)
  expect account.story == [cup, chair, coat]
}
