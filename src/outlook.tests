import ./calendar
import ./diary
import ./farms { Sketch }
import ./schedule

test "no trial takes more from a year than its outlook says, and its worst flood takes that" (
  sketch: Sketch,
  centimetres_lower: u8,
) {
  farm = Plan { ..sketch.farm(), flood_height: 3 }
  timelines = schedule.timelines(farm)
  height = plan.Hundredths.units(300 - Int(centimetres_lower))
  for outlook in by_year(farm, timelines) {
    year = feed.Year.year(outlook.year)
    for month in diary.flood_months(farm) {
      trial = Flood { month: calendar.month(month), height }
      expect trial.farm_loss(farm, timelines, year) <= outlook.lost
    }

    expect (outlook.worst?.farm_loss(farm, timelines, year) else 0) == outlook.lost
  }
}

test "the least shortfall is short, and exactly enough is spare" {
  enough = Outlook { year: 2027, planned: 250.01, worst: none, lost: 0 }
  expect enough.margin(250.01) == :spare(0)
  expect Outlook { ..enough, lost: 0.0001 }.margin(250.01) == :short(0.0001)
  expect enough.margin(0) is none
}
