// The proof that a village's level can't fall for lack of news.
part of threat

// Cloud, missing news and passing time never lower a village's level, if the heat and the fires are
// the same, and no fire has become NO LONGER WATCHED. The village is at `place`, in `square`.
pub proof fn bad_news_never_lowers_a_level(
  place: Point,
  square: Bounds,
  before: Picture,
  after: Picture,
) {
  require identical(after.station, before.station) and before.now <= after.now
  require identical(after.history.spots, before.history.spots)
  require after.history.watched == before.history.watched
  require every survey in after.history.surveys {
    shows_nothing_new(survey, before.history.surveys)
  }

  require every fire in before.fires {
    any same in after.fires {
      same.cells == fire.cells and (same.status != :unwatched or not live.is_counting(fire))
    }
  }

  // By the claims of `by_urgency`, ALERT stays ALERT, WATCH is at least WATCH, and NOT SEEN isn't
  // CLEAR.
  claim if has_alarming_fire(place, before) { has_alarming_fire(place, after) }
  claim if has_near_fire(place, before) { has_near_fire(place, after) }
  claim if had_a_recent_view(square, after) { had_a_recent_view(square, before) }

  prove every fire in before.fires {
    if live.is_counting(fire) {
      any same in after.fires { same.cells == fire.cells and live.is_counting(same) }
    }
  } by {
    stays_open(fire.cells, before.history, after.history)
  }

  prove every fire in before.fires {
    every cell in fire.cells {
      if live.is_live(cell, fire.cells, before.history) {
        live.is_live(cell, fire.cells, after.history)
      }
    }
  }
}

// The pass is all cloud or is missing detections, or it was known and now shows no more ground.
spec fn shows_nothing_new(survey: Survey, earlier: [Survey]) -> Bool {
  every patch: Bounds { not shows(survey, patch) }
    or any known in earlier { shows_no_more(survey, known) }
}

spec fn shows_no_more(survey: Survey, known: Survey) -> Bool {
  known.pass.id() == survey.pass.id()
    and every patch: Bounds {
      if shows(survey, patch) { shows(known, patch) }
    }
    and every point: Point {
      if survey.was_asked_about(point) { known.was_asked_about(point) }
    }
}

spec fn shows(survey: Survey, patch: Bounds) -> Bool {
  survey.received == survey.pass.hot_cells
    and survey.pass.swath.covers(patch)
    and every cloud in survey.pass.clouds { not cloud.touches(patch) }
}

proof fn was_seen_cold_already(survey: Survey, cells: [Detection], earlier: [Survey]) {
  require shows_nothing_new(survey, earlier) and not cells.is_empty()

  claim if evidence.saw_it_cold(survey, cells) {
    any known in earlier {
      known.pass.id() == survey.pass.id() and evidence.saw_it_cold(known, cells)
    }
  }
}

proof fn stays_open(fire: [Detection], before: History, after: History) {
  require not fire.is_empty()
  require identical(after.spots, before.spots)
  require every survey in after.surveys { shows_nothing_new(survey, before.surveys) }

  claim if evidence.has_ended(fire, after) { evidence.has_ended(fire, before) }

  prove every survey in after.surveys {
    if evidence.saw_it_cold(survey, fire) {
      any known in before.surveys {
        known.pass.id() == survey.pass.id() and evidence.saw_it_cold(known, fire)
      }
    }
  } by {
    was_seen_cold_already(survey, fire, before.surveys)
  }
}
