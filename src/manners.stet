// When a guest joins a group, and when she leaves it. It depends on who is in it, what it's
// discussing and whether she can hear.
import ./guests { Guest, Topic }
import ./sound { Hearing }

pub type Headcount = Int where 0 <= it <= guests.count

// How a group looks to one guest. She isn't counted in it herself.
pub data Impression {
  acquaintances: Headcount,
  strangers: Headcount,
  topic: Topic,
  hearing: Hearing,
}

pub table Complaint | words: Str {
  cannot_hear       | "can't hear a word"
  too_loud          | "is tired of the shouting"
  knows_nobody      | "feels out of place"
  bored             | "has heard enough"
}

// Up to this shyness, a guest will walk up to a group of strangers.
const bold = 3

pub fn is_bold(guest: Guest) -> Bool { guest.shyness <= bold }

fn company_appeal(guest: Guest, group: Impression) -> Int {
  if group.acquaintances == 0 { return -2 * guest.shyness }

  // The bold like new faces and the shy put up with them, but nobody likes a crush.
  new_faces = min(group.strangers, 2) * (7 - guest.shyness) / 2
  crush = max(group.acquaintances + group.strangers - 3, 0) * (2 + guest.shyness) / 4
  10 + 2 * min(group.acquaintances, 2) + new_faces - crush
}

fn topic_appeal(guest: Guest, topic: Topic) -> Int {
  if topic == guest.hobby { 12 } else if topic.kind == :small_talk { 0 } else { -2 }
}

fn hearing_appeal(guest: Guest, hearing: Hearing) -> Int {
  if hearing == :easy { 0 } else { -2 - guest.shyness }
}

// Returns how much a guest would like to be in a group, or none if she wouldn't go near it.
pub fn appeal(guest: Guest, group: Impression) -> Int? {
  // Nobody joins a group that she couldn't hear, and only the bold join one where they know nobody.
  claim (result is none)
    == (group.hearing == :drowned or (group.acquaintances == 0 and guest.shyness > 3))

  if group.hearing == :drowned or (group.acquaintances == 0 and not is_bold(guest)) { return none }
  company_appeal(guest, group)
    + topic_appeal(guest, group.topic)
    + hearing_appeal(guest, group.hearing)
}

// Returns why a guest leaves a group that she has been in for some minutes, or none if she stays.
// She'll stay for about as many minutes as the group's appeal.
pub fn complaint(guest: Guest, group: Impression, minutes: Int) -> Complaint? {
  // She never stays where she can't hear, and never says that she can't hear when she can.
  claim (result == :cannot_hear) == (group.hearing == :drowned)

  if group.hearing == :drowned { return :cannot_hear }
  if appeal(guest, group) is some(liking) and minutes < max(liking, 2) { return none }
  if group.acquaintances == 0 { return :knows_nobody }
  if group.hearing == :strained { :too_loud } else { :bored }
}

// Other things being equal, a group is more appealing if it's discussing her hobby, or if it's
// easier to hear.
pub proof fn hobby_and_quiet_attract(guest: Guest, group: Impression) {
  claim if appeal(guest, group) is some(liking) and group.topic != guest.hobby {
    appeal(guest, Impression { ..group, topic: guest.hobby }) is some(better) and better > liking
  }

  claim if appeal(guest, group) is some(liking) and group.hearing != :easy {
    appeal(guest, Impression { ..group, hearing: :easy }) is some(better) and better > liking
  }
}
