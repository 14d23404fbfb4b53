// Why a reader who stops to read a block has given it all that it needs to be read, and why
// every trip is real.
part of passage

spec fn are_paces_of(paces: [Pace], all_stops: [Stop]) -> Bool {
  every n, pace in paces {
    any index, stop in all_stops {
      stop.pace == pace and n < stop.end and (index == 0 or all_stops[index - 1].end <= n)
    }
  }
}

proof fn every_long_stop_is_reading(
  story: Story,
  frames: [Frame],
  looks: [Look],
  all_stops: [Stop],
  paces: [Pace],
  settings: Settings,
) {
  require attention.are_looks_at(looks, story, frames, settings.idle_ms)
  require paces.size == frames.size and are_paces_of(paces, all_stops)
  require stops.hold_their_looks(all_stops, looks)
  require every stop in all_stops { stop.is_fairly_paced(looks, settings.speed) }
  claim every block, written in story.blocks {
    every n, look in looks {
      if facts.stops_to_read(story, frames, n, block, settings.speed, settings.idle_ms) {
        marks.is_good_look(frames[n], look, paces[n], block)
          and look.ms_for(block) * settings.speed >= written.words * 60_000
      }
    }
  } by {
    attention.a_look_pays_its_due(
      look,
      story,
      frames[n],
      block,
      facts.awake_ms(frames, n, settings.idle_ms),
    )
  }
}

proof fn a_trip_has_a_step_back(trip: Trip, all_stops: [Stop], steps: [Int], frames: [Frame]) {
  require trip.gets_behind(all_stops) and stops.follow_their_steps(all_stops, steps)
  require every n, step in steps {
    if step < 0 { facts.goes_back(frames, n) }
  }

  claim is_real(trip, all_stops, frames)
}
