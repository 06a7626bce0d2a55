const bells = [Bell { middle: 'd', edge: 't' }, Bell { middle: 'a', edge: 'i' }]

test "a pair that needs one bell twice can be rung only if that bell has a twin" {
  did_tat = Pair { middle: "did", edge: "tat" }
  expect find_way(bells, did_tat) is none
  expect find_way(bells + [bells[0].turned()], did_tat) == [0, 1, 2]
}
