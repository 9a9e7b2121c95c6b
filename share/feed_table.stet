// The depot's table of which pellet a fish eats at each age, and how much of it.
import json { Json }

// A pellet's size, in millimeters.
pub type Pellet = Decimal(1) where 0.1 <= it <= 20.0, "Enter a size from 0.1 to 20 mm."

// What one fish eats in a day, in grams.
pub type DailyRation = Decimal(2) where 0.01 <= it <= 50.00, "Enter from 0.01 to 50 grams."

pub type SackKg = Int where 1 <= it <= 100, "Enter a whole number of kilograms, from 1 to 100."

pub const max_weeks = 60

// Week 1 is the day of stocking and the six days after it.
pub type WeekOfAge = Int where 1 <= it <= max_weeks, "Enter a week from 1 to 60."

// A row of the table. It begins where the row before it ends.
pub data Stage { key id: Int, until_week: WeekOfAge, pellet: Pellet, grams: DailyRation }

pub data FeedTable { stages: List<Stage>, sack_kg: SackKg }
  where stages.size >= 1 and is_youngest_first(stages)

// Everyone who is signed in may read all of it.
pub Stage is Json
pub FeedTable is Json

pub fn is_youngest_first(stages: [Stage]) -> Bool {
  every i in 0..stages.size {
    every j in 0..i { stages[j].until_week < stages[i].until_week }
  }
}

// Fish that have outgrown the table stay on its last row.
pub fn FeedTable.stage_at(self, age_in_days: Int) -> Stage {
  claim every i in 0..@stages.size {
    has_begun = i == 0 or age_in_days >= @stages[i - 1].until_week * 7
    has_ended = i < @stages.size - 1 and age_in_days >= @stages[i].until_week * 7
    if has_begun and not has_ended { result == @stages[i] }
  }

  @stages.first_where(stage => age_in_days < stage.until_week * 7) else @stages[@stages.size - 1]
}

// How long a cage is usually fed for.
pub fn FeedTable.weeks(self) -> WeekOfAge { @stages[@stages.size - 1].until_week }

// This takes fingerlings of a few grams to about 400 g. A new depot starts with it.
pub fn typical() -> FeedTable {
  FeedTable {
    sack_kg: 25,
    stages: [
      Stage { id: 1, until_week: 2, pellet: 1.0, grams: 0.30 },
      Stage { id: 2, until_week: 4, pellet: 1.0, grams: 0.60 },
      Stage { id: 3, until_week: 6, pellet: 2.0, grams: 1.00 },
      Stage { id: 4, until_week: 8, pellet: 2.0, grams: 1.50 },
      Stage { id: 5, until_week: 12, pellet: 3.0, grams: 2.20 },
      Stage { id: 6, until_week: 16, pellet: 3.0, grams: 3.00 },
      Stage { id: 7, until_week: 20, pellet: 4.0, grams: 3.80 },
      Stage { id: 8, until_week: 24, pellet: 4.0, grams: 4.50 },
      Stage { id: 9, until_week: 28, pellet: 4.5, grams: 5.20 },
    ],
  }
}
