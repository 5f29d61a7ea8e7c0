// Who the panel and the hall show dancing, or on the way to dance.
import ./evening
import ./grid
import ./guests
import ./helpers/model
import ./helpers/players { Player }
import ./helpers/screens
import ./party

// Returns the names of the guests whom the panel calls this, in alphabetical order.
fn Player.guests_called(edit self, temperament: Str) -> List<Text> {
  var names = List<Text>()
  for id in guests.ids {
    name = copy @app.party.name(id)
    if @watch(id).contains("{name} {temperament}, knows") { names.push(name) }
  }

  names.sorted()
}

fn dancers(state: party.Party) -> List<guests.GuestId> {
  guests.ids.filter(id => state.minds[id].activity == :out_to_dance)
}

// Plays on until midnight, and returns the names of all who danced.
fn Player.dancers_until_midnight(edit self) -> Set<Text> {
  var names = Set<Text>()
  _ = @run_until(state => {
    for id in dancers(state) { names.add(state.name(id)) }
    state.is_over()
  })

  names
}

test "the polite, the shy and the shyest don't dance to a lively band" {
  var player = Player.new(seed: 3)
  expect player.guests_called("shyest") == ["Kim"]
  expect player.guests_called("shy").has("Eve")
  expect Set.of(player.guests_called("polite")).has_all(Set.of<Text>(["Ada", "Oda", "Ray"]))
  bold = Set.of(player.guests_called("bold"))
  danced = player.dancers_until_midnight()
  expect not danced.is_empty() and danced.difference(bold).keys() == []
}

test "only the bold dance to a deafening band" {
  var player = Player.new(seed: 12)
  expect player.press("+").contains("deafening")
  expect player.guests_called("shyest") == ["Eve"]
  bold = Set.of(player.guests_called("bold"))
  expect bold.size == 11
  danced = player.dancers_until_midnight()
  expect not danced.is_empty() and danced.difference(bold).keys() == []
}

test "the dancing stops within a minute of the band going soft, and doesn't start again" {
  var player = Player.new(seed: 15)
  _ = player.run_until(state => not dancers(state).is_empty())
  id = dancers(player.app.party)[0]
  doing = each("Going to dance", "Dancing")
  if doing == "Dancing" { _ = player.run_until(state => state.is_dancing(id)) }
  screen = player.watch(id)
  expect screen.contains("bold, knows") and screen.contains(doing)
  expect player.press("-").contains("soft")
  a_minute_later = player.app.party.now + evening.minutes(1)
  later = player.run_until(state => state.now == a_minute_later)
  expect not later.contains("Dancing") and not later.contains("Going to dance")
  expect player.dancers_until_midnight().is_empty()
}

// With seed 4, Mae is the first to arrive, and heads for the band. This watches her come in.
fn player_watching_mae(size: (Int, Int)) -> Player {
  var player = Player.new(size, seed: 4)
  player.app.party.tick()
  mae = guests.ids.first_where(id => player.app.party.name(id) == "Mae") else panic("she's invited")
  _ = player.watch(mae)
  player
}

// Checks that the panel and the hall both show the watched guest dancing, or both on her way.
fn Player.expect_dancing(edit self, is_dancing: Bool) {
  screen = @screen()
  drawn = screen.text_at(@app.party.place(@app.watched))
  expect screen.contains("Dancing") == is_dancing
  expect screen.contains("Going to dance") == not is_dancing
  expect drawn.contains("♪") == is_dancing
  if not is_dancing {
    scale = screen.scale()
    walker = if scale.rows == 2 { "oMae" } else if scale.columns == 3 { "Mae" } else { "M" }
    expect drawn.replace(" ", "") == walker
  }
}

test "a guest is going to dance, with no ♪, until she reaches the dance floor" {
  var player = player_watching_mae(each(screens.sizes))
  mae = player.app.watched
  expect player.screen().contains("8:00") and player.app.party.place(mae) == grid.door
  while not model.is_dance_floor(player.app.party, player.app.party.place(mae)) {
    player.expect_dancing(false)
    player.app.party.tick()
  }

  player.expect_dancing(true)
}

test "a guest in the doorway is only going to dance, even if the band is beside her" {
  var player = player_watching_mae((80, 24))
  _ = player.press("3" + "h".repeat(10) + "j".repeat(9) + "h".repeat(9))
  expect player.app.party.floor.is_near(:band, player.app.party.place(player.app.watched))
  player.expect_dancing(false)
}

test "a dancer is at once going to dance if the band is carried off during a pause" {
  var player = player_watching_mae(each(screens.sizes))
  mae = player.app.watched
  _ = player.run_until(state => state.is_dancing(mae))
  expect player.press(" ").contains("paused")
  player.expect_dancing(true)
  before = copy player.app.party
  _ = player.press("3" + "h".repeat(20))
  player.expect_dancing(false)
  expect player.app.party.place(mae) == before.place(mae) and player.app.party.now == before.now
}

test "a dancer is at once dancing again when b brings the band back" {
  var player = player_watching_mae((80, 24))
  mae = player.app.watched
  _ = player.run_until(state => state.is_dancing(mae))
  _ = player.press(" m3" + "h".repeat(20))
  player.expect_dancing(false)
  _ = player.press("b")
  player.expect_dancing(true)
}
