import ./attempt { rematch_on }
import ./players {
  well_timed_old_course, entered, hands_off, homeward, laid, raced, straight, straight_course,
}
import ./replay { replay }

test "any course is read back as it was packed" (
  id: Text,
  night: Night,
  wishes: List<Wish>,
  held: u8,
  time: Int,
) {
  steering = wishes + List.filled(held, some(xy(-1, 0.0))) + [some(xy(-1, -0.0))]
  course = Course {
    id,
    night,
    way_out: steering,
    record: Run { time, steering: steering.reversed() },
  }

  read = unpack(pack(course), night) else panic("it can't be read")
  expect read.id == id and read.time() == time
  expect exactly(read.way_out) == exactly(steering)
  expect read.record.map(run => exactly(run.steering)) == exactly(steering.reversed())
}

// Unlike `==`, this tells 0.0 from -0.0.
fn exactly(steering: [Wish]) -> List<Text> {
  steering.map(wish => if wish is some(aim) { "{aim.x} {aim.y} {1.0 / aim.y}" } else { "none" })
}

test "a course that's cut short, changed in any letter or under another night can't be read" {
  course = straight_course(:sixth, homeward)
  text = pack(course)
  expect unpack(text, :sixth) == course and unpack(text, :fifth) is none
  for at in 0..text.size {
    expect unpack(text[..at], :sixth) is none
    expect unpack(
      text[..at] + (if text[at] is 'A'..='P' { "z" } else { "A" }) + text[at + 1..],
      :sixth,
    ) is none
  }
}

const first_release_course = "hdhdB2S/edjG1+9IYSBjb3Vyc2WhAtt9Yc0ZbAxi4gAAAAAAAPC/4gAAAAAAAAAA"
  + "wM1ZGS4JoQLbfWHNGQITYuIAAAAAAADwP+IAAAAAAAAAANnfNvY="

// A course is kept as its steering. If this fails, a change to the rules has changed the courses
// that people have kept.
test "a course that was saved by the first release still takes 23.50 s" {
  course = unpack(first_release_course, :sixth) else panic("it can't be read")
  start = rematch_on(course) else panic("it doesn't lead to the beetles")
  expect course.time() == 2350
  expect course.record.map(run => replay(start.game, run.steering))?.race_time() == 2350
}

fn ghost_time(course: Course) -> Int? {
  rematch = raced(try rematch_on(course), hands_off)
  rematch.ghost?.game.race_time()
}

test "a record from before flying starts isn't given one, even once it has been saved again" {
  course = unpack(well_timed_old_course, :first) else panic("it can't be read")
  expect course.time() == 994 and ghost_time(course) == 994
  expect unpack(pack(course), :first) == course
}

test "a record that's steered like that now keeps its flying start" {
  won = entered(
    laid(:first, straight),
    game => if game.stage == :countdown and game.stage_ticks < 330 { none } else { homeward(game) },
  )

  course = unpack(pack(won.course), :first) else panic("it can't be read")
  expect course.time() == 975 and ghost_time(course) == 975
}
