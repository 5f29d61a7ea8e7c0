import ./helpers/hosts

test "the bold dance to a loud band, and stop when it's turned down" {
  var party = empty_party(:deafening)
  party.invited.guests[5].shyness = each(0, 1, 2, 3)
  party.invited.guests[5].arrives = 0
  party.run_until(evening.minutes(5))
  expect party.minds[5].activity == :out_to_dance
  expect party.floor.area(:band).widened(2).has(party.place(5))
  for _ in 0..2 { party.host(:softer) }
  party.tick()
  expect party.minds[5].activity != :out_to_dance
}

test "nobody dances in the doorway, even if the band is beside it" {
  var party = empty_party(:deafening)
  hosts.carry(edit party, :band, Cell { x: 2, y: grid.door.y })
  expect party.floor.is_near(:band, grid.door)
  party.invited.guests[5].shyness = 0
  _ = party.welcome(5)
  party.run_until(evening.minutes(1))
  while party.now < evening.minutes(7) {
    party.tick()
    expect party.minds[5].activity == :out_to_dance and party.place(5).steps_to(grid.door) > 2
  }
}
