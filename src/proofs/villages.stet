// Why giving each village the first spare channel never leaves a later one short.
part of villages

// Two villages that may use the same channel may use all of the same ones. So if one of these
// rivals were thirsty, the rest would be holding all of their channels, and there are too many for
// that.
proof fn none_is_thirsty(villages: [Village], dug: Delta, channels: [Size?], sources: [Size?]) {
  require serves_all(villages, dug, channels), sources == water(villages, dug)
  claim every source in sources { source is not none }

  if sources.find(none) is some(thirsty) and channels[thirsty] is some(wanted) {
    rivals = range_list(0, villages.size).filter(at => may_use(villages, villages[at], dug, wanted))
    held = rivals.map(at => sources[at])
    prove rivals.has(thirsty)
    prove held.has(none)
    prove every rival in rivals { held.has(channels[rival]) } by {
      prove channels[rival] is some(channel) and may_use(villages, villages[thirsty], dug, channel)
      prove sources.has(channels[rival])
      if sources.find(channels[rival]) is some(holder) { prove rivals.has(holder) }
    }

    prove rivals.all_distinct(rival => rival)
    pigeonhole(rivals, rival => channels[rival], held)
  }
}
