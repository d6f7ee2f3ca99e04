fn three_aunts() -> Crowd {
  Crowd(List.filled_by(3, i => Visitor { ticket: i, who: :aunt, place: xy(F64(i) * 200.0, 0) }))
}

test "only a nose can be grazed, and not a pair of boots" {
  crowd = three_aunts()
  expect crowd.nose_near(xy(162, -96 - 59)) == 1
  expect crowd.nose_near(xy(162, -96 - 61)) is none
  expect crowd.nose_near(xy(200, 0)) is none
}

test "a visitor faints once, with their belly on the trail" {
  var crowd = three_aunts()
  expect crowd.faint(1, xy(150, -90), xy(1, 0), 7).ticket == 1
  expect crowd.fallen.map(body => body.belly) == [xy(150, -90)]
  expect crowd.nose_near(xy(162, -96)) is none
}

test "a buckle reaches the neighbor first, and then the rest of the queue" {
  var crowd = three_aunts()
  _ = crowd.faint(0, xy(0, 0), xy(1, 0), 0)
  for tick in 1..=12 { crowd.buckle(tick) }
  expect crowd.standing[0].place.y < 0.0 and crowd.standing[1].place.y == 0.0
  for tick in 13..=240 { crowd.buckle(tick) }
  expect crowd.standing[0].place.y < -10.0 and crowd.standing[1].place.y > 5.0
}

test "barging moves only those who are in the way" {
  var crowd = three_aunts()
  crowd.barge(xy(200, 0), 60.0)
  crowd.buckle(1)
  expect crowd.standing.map(visitor => visitor.place.y < 0.0) == [false, true, false]
}
