// The guest list: who is coming, and what they're like.
import random { Rng }
import ./evening { Tick, ticks_per_minute }

pub const count = 20

// Guests are numbered along their chain of friendships, so each is a friend of the next.
pub type GuestId = Int where 0 <= it < count

pub const ids: List<GuestId> = List.filled_by(count, id => id)

// The shyest guest is at the end of the chain, and so has only one friend.
pub const shyest: GuestId = 0

pub fn are_old_friends(a: GuestId, b: GuestId) -> Bool { a == b + 1 or b == a + 1 }

pub proof fn everyone_has_one_or_two_friends(guest: GuestId) {
  claim 1 <= range_list(0, count).count(other => are_old_friends(guest, other)) <= 2
}

pub table Topic | kind: TopicKind {
  weather       | :small_talk
  traffic       | :small_talk
  football      | :common
  cooking       | :common
  films         | :common
  gardens       | :common
  travel        | :common
  cats          | :common
  moths         | :rare
  fossils       | :rare
  comets        | :rare
  origami       | :rare
  lichens       | :rare
}

pub type TopicKind = small_talk | common | rare

pub fn topics(kind: TopicKind) -> List<Topic> { Topic.all.filter(topic => topic.kind == kind) }

pub type Shyness = Int where 0 <= it <= 10

pub data Guest { name: Text, hobby: Topic, shyness: Shyness, arrives: Tick }

pub data GuestList {
  guests: List<Guest>,
  // The one other guest who has the shyest guest's hobby.
  kindred: GuestId,
} where guests.size == count

pub fn GuestList.is_of_pair(self, id: GuestId) -> Bool { id == shyest or id == @kindred }

// No two names have the same initial, since that's all that fits on a small screen.
const women = ["Ada", "Cat", "Dot", "Eve", "Fay", "Ivy", "Kim", "Mae", "Oda", "Pam"]
const men = ["Ben", "Gus", "Hal", "Jon", "Lou", "Ned", "Quy", "Ray", "Sid", "Tom"]

pub fn invite(edit rng: Rng) -> GuestList {
  names = shuffled_names(edit rng)
  arrivals = arrival_times(edit rng)
  var guests = List<Guest>()
  for id in 0..count {
    hobby = any_topic(edit rng, :common)
    guests.push(Guest { name: names[id], hobby, shyness: rng.between(0, 7), arrives: arrivals[id] })
  }

  kindred = rng.between(7, 10)
  rare_hobby = any_topic(edit rng, :rare)
  guests[shyest].hobby = rare_hobby
  guests[shyest].shyness = 10
  guests[kindred].hobby = rare_hobby
  GuestList { guests, kindred }
}

pub fn any_topic(edit rng: Rng, kind: TopicKind) -> Topic {
  rng.choice(topics(kind)) else panic("there are topics of every kind")
}

// The first name is a woman's, for the shyest guest.
fn shuffled_names(edit rng: Rng) -> List<Text> {
  var names: List<Text> = women.map(name => copy name) + men.map(name => copy name)
  names.swap(shyest, rng.below(women.size))
  rng.shuffle(edit names[1..])
  names
}

// Friends come in twos, one right behind the other, and a couple arrives every three minutes.
fn arrival_times(edit rng: Rng) -> List<Tick> {
  var turns = List.filled_by(count / 2, turn => turn)
  rng.shuffle(edit turns)
  List.filled_by(count, id => turns[id / 2] * 3 * ticks_per_minute + id % 2)
}

test "the shyest guest shares her hobby with just one other, who is a stranger" (seed: u32) {
  var rng = random.new(seed)
  GuestList { guests, kindred } = invite(edit rng)
  expect guests[1..].all(guest => guest.shyness < guests[shyest].shyness)
  expect guests.count(guest => guest.hobby == guests[shyest].hobby) == 2
  expect guests[kindred].hobby == guests[shyest].hobby
  expect kindred != shyest and not are_old_friends(kindred, shyest)
}

test "the shyest guest has one friend, and is 7 to 10 friendships from her match" (seed: u32) {
  var rng = random.new(seed)
  expect ids.filter(id => are_old_friends(shyest, id)) == [1]
  expect 7 <= invite(edit rng).kindred <= 10
}

test "friends are due in twos, during the first half hour" (seed: u32) {
  var rng = random.new(seed)
  times = invite(edit rng).guests.map(guest => guest.arrives)
  for id in ids {
    with_her = ids.filter(other => other != id and (times[other] - times[id]).abs() <= 1)
    expect with_her is [friend] and are_old_friends(id, friend)
    expect times[id] < evening.minutes(30)
  }
}

test "everyone has an initial of their own" (seed: u32) {
  var rng = random.new(seed)
  expect Set.of(invite(edit rng).guests.map(guest => guest.name[0])).size == count
}
