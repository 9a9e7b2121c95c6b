// What one cage gets in one week. Weights are in whole milligrams, so nothing is ever rounded.
import json { Json }
import time { Date }
import ./feed_table { Pellet, SackKg }
import ./weeks { Week }

pub const mg_per_kg = 1_000_000

// One pellet size's part in a week. `carried_mg` is what should remain from earlier weeks.
pub data Portion {
  key pellet: Pellet,
  ration_mg: Size,
  carried_mg: Size,
  sacks: Size,
  sack_kg: SackKg,
}

// Who at the depot marked a week, by name, and when.
pub data Mark { by: Text, at: Moment }

// A week has `passed` if nobody marked it in time, which is usual when it needs no sacks.
pub type Status = planned | loaded(Mark) | missed(Mark) | passed

// If a mark from before its boat went is undone afterward, `fixed_at` keeps that mark's time, since
// the figures still date from then.
pub data Delivery {
  key week: Week,
  fish: Size,
  portions: List<Portion>,
  status: Status,
  fixed_at: Moment? = none,
}
  where every portion in portions {
    if status.gets_sacks() { portion.has_fewest_sacks() } else { portion.sacks == 0 }
  }

pub type Unmarked = Delivery where it.status is :planned

// Whoever may see a cage may see all of these.
pub Portion is Json
pub Mark is Json
pub Status is Json
pub Delivery is Json

pub fn Status.gets_sacks(self) -> Bool { self is :planned | :loaded(_) }

// The sacks and the leftovers cover the ration, and wouldn't with one sack fewer.
pub fn Portion.has_fewest_sacks(self) -> Bool {
  spare_mg = @carried_mg + @sacks * @sack_kg * mg_per_kg - @ration_mg
  spare_mg >= 0 and (@sacks == 0 or spare_mg < @sack_kg * mg_per_kg)
}

pub fn sacks_for(needed_mg: Int, sack_kg: SackKg) -> Size {
  if needed_mg <= 0 { 0 } else { needed_mg.ceil_div(sack_kg * mg_per_kg) }
}

// What should remain on Sunday night.
pub fn Portion.left_mg(self) -> Int {
  max(0, @carried_mg + @sacks * @sack_kg * mg_per_kg - @ration_mg)
}

pub fn Delivery.sacks(self) -> Int { @portions.sum(portion => portion.sacks) }

// Whether the leftovers alone won't feed the fish.
pub fn Delivery.needs_sacks(self) -> Bool {
  @portions.any(portion => portion.carried_mg < portion.ration_mg)
}

// Whether its boat has gone, and nobody has said if the sacks were on it.
pub fn Delivery.is_late(self, today: Date) -> Bool {
  @status is :planned and @needs_sacks() and @week < weeks.next_boat(today)
}

// A week whose boat has gone, with no mark. If it was missed, it gets back the sacks that its
// figures call for.
pub fn Delivery.unmarked(self) -> Unmarked {
  var fixed_at = @fixed_at
  if @status is :loaded(mark) | :missed(mark) and weeks.next_boat(weeks.today(mark.at)) <= @week {
    fixed_at = mark.at
  }

  if @status.gets_sacks() { return Delivery { ..self, status: :planned, fixed_at } }
  portions = @portions.map(it => {
    Portion { ..it, sacks: sacks_for(it.ration_mg - it.carried_mg, it.sack_kg) }
  })

  Delivery { ..self, portions, status: :planned, fixed_at }
}

// A planned week keeps its figures when it's marked or ends, but its sacks only if they're loaded.
pub fn Delivery.with_status(self, status: Status) -> Delivery {
  require @status is :planned
  claim result.unmarked().portions == @portions

  if status.gets_sacks() { return Delivery { ..self, status } }
  Delivery { ..self, portions: @portions.map(it => Portion { ..it, sacks: 0 }), status }
}
