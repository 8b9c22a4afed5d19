// What villages ask for, and which channel waters each.
import ./delta { Delta }
import ./flow { Share }
import ./lexicon { Word }

part proofs/villages

// A village that lives on an old channel takes water only from that one, and has it to itself.
pub data Village { name: Text, wants: Share, old_channel: Word? = none }

// Whether a village lives on the channel that's spelled this way.
pub spec fn is_settled(villages: [Village], spelling: Str) -> Bool {
  any village in villages { village.old_channel is some(home) and home == spelling }
}

// The rule for a village's water: exactly its share, from its old channel if it has one, and
// otherwise from a channel that no village lives on.
spec fn may_use(villages: [Village], village: Village, dug: Delta, channel: Int) -> Bool {
  0 <= channel < dug.words.size
    and dug.shares[channel] == village.wants
    and (village.old_channel == dug.words[channel]
      or (village.old_channel is none and not is_settled(villages, dug.words[channel])))
}

pub fn is_old_channel(villages: [Village], spelling: Str) -> Bool {
  claim result == is_settled(villages, spelling)

  villages.any(village => village.old_channel is some(word) and word == spelling)
}

// Whether this channel would satisfy `village`, which is one of `villages`.
pub fn suits(villages: [Village], village: Village, dug: Delta, channel: Int) -> Bool {
  claim result == may_use(villages, village, dug, channel)

  word = dug.words.get(channel) else return false
  is_its_own = match village.old_channel {
    some(home) => word == home
    none => not is_old_channel(villages, word)
  }

  is_its_own and dug.shares[channel] == village.wants
}

// Whether the first channel suits the first village, the second the second, and so on.
pub spec fn line_up(villages: [Village], dug: Delta) -> Bool {
  every at, village in villages { may_use(villages, village, dug, at) }
}

// Returns the channel that waters each village, or none for one that's thirsty.
pub fn water(villages: [Village], dug: Delta) -> List<Size?> {
  claim result.size == villages.size

  // A watered village gets exactly its share, from its old channel if it has one.
  claim every at, village in villages {
    if result[at] is some(channel) {
      channel < dug.words.size
        and dug.shares[channel] == village.wants
        and (village.old_channel is none or village.old_channel == dug.words[channel])
    }
  }

  // A village that has no old channel never takes another's, even one that's of no use to its
  // owner.
  claim every at, village in villages {
    if village.old_channel is none and result[at] is some(channel) {
      every other in villages { other.old_channel != dug.words[channel] }
    }
  }

  // No channel waters two villages.
  claim every later in 0..result.size {
    every earlier in 0..later { result[later] is none or result[earlier] != result[later] }
  }

  // No village is left thirsty beside a spare channel that suits it.
  claim every at, village in villages {
    every channel in 0..dug.words.size {
      if result[at] is none and may_use(villages, village, dug, channel) {
        result.has(some(channel))
      }
    }
  }

  claim if line_up(villages, dug) {
    every at in 0..result.size { result[at] == at }
  }

  var sources = List<Size?>()
  for village in villages { sources.push(spare_channel(villages, village, dug, sources)) }
  sources
}

// Channels that suit the same village are interchangeable, so the first is as good as any.
fn spare_channel(villages: [Village], village: Village, dug: Delta, taken: [Size?]) -> Size? {
  for channel in 0..dug.words.size {
    if suits(villages, village, dug, channel) and not taken.has(some(channel)) { return channel }
  }

  none
}

// Whether `channels` gives every village, in order, a channel of its own that it may use.
pub spec fn serves_all(villages: [Village], dug: Delta, channels: [Size?]) -> Bool {
  channels.size == villages.size
    and channels.all_distinct(channel => channel)
    and every at, village in villages {
      channels[at] is some(channel) and may_use(villages, village, dug, channel)
    }
}

pub fn are_satisfied(villages: [Village], dug: Delta) -> Bool {
  // They're satisfied exactly when there's some way to share out the channels, whatever the words.
  claim if result { serves_all(villages, dug, water(villages, dug)) }
  claim every channels: List<Size?> {
    if serves_all(villages, dug, channels) { result }
  } by {
    none_is_thirsty(villages, dug, channels, water(villages, dug))
  }

  claim result == every source in water(villages, dug) { source is not none }
  claim if line_up(villages, dug) { result }

  water(villages, dug).all(source => source is not none)
}
