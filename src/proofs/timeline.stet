// The lemmas behind the claims in timeline.stet.
part of timeline

proof fn margins_leave_room(timeline: Timeline, window: Length) {
  require window.most_days() <= timeline.first, timeline.end + window.most_days() <= timeline.size

  claim timeline.has_room_for(window)

  prove every from: Date {
    every to: Date {
      if window.lasts(from, to) { timeline.day(to) - timeline.day(from) < window.most_days() }
    }
  } by {
    no_stretch_exceeds_most_days(window, from, to)
  }
}
