// Made-up evenings, for the tests of the screen.
import ../acquaintances { Acquaintances, Handshake }
import ../evening { Tick }
import ../grid { Cell }
import ../guests { Guest, GuestId, GuestList, Topic }
import ../party { News, Party }

// Brings in a guest for each of these cells, the shyest first, and walks her there.
pub fn stand_guests(edit state: Party, places: [Cell]) {
  for id, place in places { party.walk(edit state, id, cell => cell == place) }
}

// Returns a party in which these were all the handshakes, and this was all the news. The shyest
// guest is Ada, who loves moths as `kindred` does, and the rest are named in alphabetical order.
pub fn staged(
  handshakes: [Handshake] = [],
  news: [News] = [],
  kindred: GuestId = 7,
  now: Tick = evening.midnight,
) -> Party {
  var state = Party.new(1), known = Acquaintances.new()
  stand_guests(edit state, guests.ids.map(id => Cell { x: 4 + id, y: 10 }))
  for shake in handshakes { expect known.introduce(shake) }
  names = state.invited.guests.map(guest => guest.name).sorted()
  renamed = guests.ids.map(id => {
    hobby: Topic = if id == guests.shyest or id == kindred { :moths } else { :cats }
    Guest { ..state.guest(id), name: names[id], hobby }
  })

  party.rewrite(edit state, now, GuestList { guests: renamed, kindred }, known, news)
  state
}
