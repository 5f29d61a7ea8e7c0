// The page that opens the evening, and that ? brings back.
import extra/term_ui as ui
import extra/tui { Run }
import ./guests
import ./palette { Look }
import ./party { Party }

const advice = [
  ("1-4 ←↓↑→ r", "Pick a piece, carry it, turn it."),
  ("  sofa", "The shy settle here, if it's somewhere quiet."),
  ("  buffet", "Guests with cake linger here."),
  ("  band", "Makes noise, and draws the bold to dance."),
  ("  screen", "Muffles the noise from behind it. To shut a window"),
  ("", "on a racket, stand it parallel to that wall, as"),
  ("", "near as it goes, straight in front of the window."),
  ("m b", "Mark the layout of the pieces, bring it back."),
  ("- +", "Loud music drowns talk, but silence is awkward."),
  ("c", "Cake breaks the ice, and makes the shyest brave."),
  ("tab space f", "Watch a guest, pause, go faster."),
]

pub fn show(party: Party, look: Look) {
  kindred = party.invited.kindred
  ui.styled_text([
    Run { text: "{guests.count} guests are coming, and each knows only one or two others. " },
    Run { text: party.name(guests.shyest), style: look.pair },
    Run { text: " is the shyest. She loves {party.guest(kindred).hobby}, and so does " },
    Run { text: party.name(kindred), style: look.pair },
    Run { text: ", but they can't meet until someone who knows them both introduces them. " },
    Run { text: "You have until midnight, and you can't direct anyone." },
  ])

  ui.column(() => {
    for (keys, effect) in advice {
      ui.styled_text([Run { text: keys.pad_end(13), style: palette.bold }, Run { text: effect }])
    }

    // There's no row to spare for a gap, or at 80 by 24 the help would cover the clock.
    ui.label("Each rug is a conversation. The floor glows where it's noisy.", style: palette.dim)
    ui.label(".. murmuring    ~~ chatting    ! raised voices    !! shouting", style: palette.dim)
  })
}
