// A farm to try the planner on. It has a few faults left in, to show how they're marked.
import time { YearMonth }
import ./plan {
  Crop, Family, Field, Hectares, Length, Metres, Name, Past, Plan, Step, TonnesPerHectare,
}
import ./season

// The plan starts in January of `year`.
pub fn farm(year: time.Year) -> Plan {
  require year > 0

  last_year = year - 1
  Plan {
    start: YearMonth { year, month: 1 },
    need: 250,
    flood_height: 4,
    families: [
      Family { name: "Cereals", gap_months: 12 },
      Family { name: "Legumes", gap_months: 36 },
      Family { name: "Brassicas", gap_months: 36 },
      Family { name: "Beets", gap_months: 24 },
      Family { name: "Maize", gap_months: 12 },
      Family { name: "Grasses", gap_months: 0 },
    ],
    crops: [
      crop("Wheat", "Cereals", "Sep-Oct", 11, 8),
      crop("Barley", "Cereals", "Mar-Apr", 6, 5.5),
      crop("Beans", "Legumes", "Feb-Mar, Oct-Nov", 8, 4),
      crop("Kale", "Brassicas", "May-Jul", 8, 9),
      crop("Fodder beet", "Beets", "Apr-May", 7, 16),
      crop("Maize", "Maize", "Apr-May", 6, 14),
      Crop { ..crop("Grass ley", "Grasses", "Mar-Apr, Aug-Sep", 12, 10), survives: 2.5 },
      crop("Cover rye", "Grasses", "Sep-Nov", 5, 0),
    ],
    fields: [
      field(
        "Top Field",
        6,
        14.5,
        Past { crop: "Wheat", sown: date(last_year, 9), harvested: date(year, 7) },
        [:sow("Kale"), :sow("Fodder beet"), :sow("Cover rye"), :sow("Barley"), :sow("Wheat")],
      ),
      field(
        "Church Piece",
        4.5,
        9,
        Past { crop: "Beans", sown: date(last_year, 2), harvested: date(last_year, 9) },
        [:sow("Barley"), :sow("Grass ley"), :sow("Beans"), :sow("Wheat"), :sow("Grass ley")],
      ),
      field(
        "Long Meadow",
        8,
        3.2,
        Past { crop: "Barley", sown: date(last_year, 3), harvested: date(last_year, 8) },
        [
          :sow("Maize"),
          :sow("Wheat"),
          :rest(6),
          :sow("Fodder beet"),
          :sow("Cover rye"),
          :sow("Maize"),
        ],
      ),
      field(
        "River Ham",
        10,
        1.8,
        Past { crop: "Grass ley", sown: date(last_year, 4), harvested: date(year, 3) },
        [:sow("Grass ley"), :sow("Maize"), :sow("Cover rye"), :sow("Kale"), :sow("Barley")],
      ),
    ],
  }
}

fn date(year: time.Year, month: time.Month) -> YearMonth { YearMonth { year, month } }

fn crop(
  name: Name,
  family: Name,
  windows: Literal,
  months: Length,
  feed: TonnesPerHectare,
) -> Crop {
  Crop { name, family, windows: season.of(windows), months, feed }
}

fn field(name: Name, area: Hectares, height: Metres, past: Past, lane: List<Step>) -> Field {
  var made = Field.new(name, area, height)
  _ = made.add_past(past) catch _ { panic("a new field has no other planting") }
  made.lane = lane
  made
}
