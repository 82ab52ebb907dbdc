import ./fixtures { weld }

fn at(distance: Distance) -> Sample? { Sample { centivolts: 2500, deciamps: 2000, distance } }

test "a span reaches as far as the torch is known to have gone, and no further" {
  head = weld(10, 20).head
  expect Burst(head, []).span == Span.between(100, 200)
  expect Burst(head, [at(150), none, at(200)]).span == Span.between(100, 200)
  expect Burst(head, [at(90), none, at(230), at(200)]).span == Span.between(90, 230)
}
