import ../rules/holders { called }

const flat = Camera { projection: :map }

test "a number sits in the middle of its channel, and moves aside where two channels cross" {
  across = Pair { source: called("Cz"), detector: called("FC2") }
  back = Pair { source: called("FCz"), detector: called("C2") }
  [first, second] =
    positions(flat, [across, back], holders.listed("Cz FC2 FCz C2")) else panic("there are two")

  expect (first - flat.see(across.spot_at(0.5)).at).length() < 0.01
  expect (first - second).length() >= enough_room
}
