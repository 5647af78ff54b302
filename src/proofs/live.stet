// Why judging a cell by one service's part of the history gives what `is_live` says.
part of live

proof fn goes_by_the_right_service(
  cell: Detection,
  fire: [Detection],
  whole: History,
  fine: History,
) {
  require fire.has(cell) and is_fine_part(fine, whole)

  claim is_live(cell, fire, whole)
    == if has_a_say(:coarse, fire) {
      not evidence.has_ended([cell], whole)
    } else {
      not evidence.has_ended([cell], fine)
    }

  if not has_a_say(:coarse, fire) {
    prove every first in fine.surveys {
      every second in fine.surveys {
        end_cell(first, second, cell, fire, whole.spots)
          == evidence.end_it(first, second, [cell], fine.spots)
      }
    }
  }
}

spec fn is_fine_part(fine: History, whole: History) -> Bool {
  is_oldest_first(fine.surveys)
    and every survey in fine.surveys { whole.surveys.has(survey) and survey.pass.service == :fine }
    and every survey in whole.surveys { survey.pass.service != :fine or fine.surveys.has(survey) }
    and every spot: Detection {
      fine.spots.has(spot) == (whole.spots.has(spot) and spot.service == :fine)
    }
}
