import ../../tests/model { rect }
import ../../tests/scene { Scene, busy_scene }
import ../damage { boxes_of }
import ../survey { survey }

fn votes_in(scene: Scene) -> List<Vote> {
  tile_rows = survey(scene.frames(), false)
  find_votes(scene.frames(), tile_rows, boxes_of(tile_rows))
}

test "noise that shifted has votes for that shift alone" {
  (across, down) = each((1, 0), (-128, 0), (5, -20), (-74, 74), (1, 127))
  var scene = busy_scene(300, 280, each(1, 3, 4))
  scene.pan(rect(20, 10, 276, 266), across, down)
  votes = votes_in(scene)
  expect votes.size >= 5
  expect votes.all(vote => vote.across == across and vote.down == down)
}

test "a scroll, new noise and a frame that's smaller than a probe have no votes" {
  var scrolled = busy_scene(200, 200), replaced = busy_scene(200, 200), low = busy_scene(200, 81)
  scrolled.scroll(rect(0, 0, 200, 200), 9)
  replaced.scribble(rect(0, 0, 200, 200), 2)
  low.pan(rect(0, 0, 200, 81), 3, 0)
  expect [scrolled, replaced, low].all(scene => votes_in(scene).is_empty())
}

test "the leaders are the shifts with the most weight, each with its most central vote" {
  vote = Vote { left: 0, top: 0, across: 1, down: 0, weight: 3 }
  (middle, far) = (Vote { ..vote, left: 40, top: 9 }, Vote { ..vote, across: 9, weight: 6 })
  votes = [Vote { ..vote, down: 2 }, far, vote, middle, Vote { ..vote, left: 99, top: 50 }]
  expect leaders(votes, 2) == [
    Tally { weight: 9, area: rect(0, 0, 99 + patch_width, 50 + patch_height), seed: middle },
    Tally { weight: 6, area: far.patch(), seed: far },
  ]
}
