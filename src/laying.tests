import ./fixtures { weld }

test "bursts that take turns stay in order" {
  bursts = [weld(0, 300, 0), weld(300, 150, 100, machine: 2), weld(160, 0, 200)]
  expect bottom_up(bursts, 200) == bursts
}

test "a leader who restarts stays beneath the follower" {
  leader = [weld(0, 200, 0), weld(195, 400, 45), weld(395, 600, 90)]
  follower = weld(0, 600, 30, machine: 2)
  expect bottom_up([leader[0], follower, leader[1], leader[2]], 200)
    == [leader[0], leader[1], leader[2], follower]
}

test "a follower who restarts stays on top of the leader" {
  bursts = [weld(0, 600, 0), weld(0, 200, 30, machine: 2), weld(195, 600, 75, machine: 2)]
  expect bottom_up(bursts, 200) == bursts
}

test "three welders in a line come out as root, fill and cap" {
  root = [weld(0, 300, 0), weld(295, 600, 62)]
  fill = [weld(0, 300, 20, machine: 2), weld(295, 600, 82, machine: 2)]
  cap = weld(0, 600, 40, machine: 3)
  expect bottom_up([root[0], fill[0], cap, root[1], fill[1]], 200)
    == [root[0], fill[0], root[1], fill[1], cap]
}
