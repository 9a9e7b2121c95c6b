// Adds up sacks by pellet size, for one cage or for a whole boat.
import ./delivery { Delivery }
import ./feed_table { Pellet }

// `sacks` includes those that are `loaded`.
pub data Total { key pellet: Pellet, sacks: Int, loaded: Int, kg: Int }

// Smallest pellet first. A size that has no sacks is left out.
pub fn by_pellet(deliveries: [Delivery]) -> List<Total> {
  portions = deliveries.flat_map(it => it.portions)
  loaded = deliveries.filter(it => it.status is :loaded(_)).flat_map(it => it.portions)
  var pellets = List<Pellet>()
  for portion in portions {
    if portion.sacks > 0 and not pellets.has(portion.pellet) { pellets.push(portion.pellet) }
  }

  pellets.sorted_by(pellet => pellet.units).map(pellet => Total {
    pellet,
    sacks: portions.sum(it => if it.pellet == pellet { it.sacks } else { 0 }),
    loaded: loaded.sum(it => if it.pellet == pellet { it.sacks } else { 0 }),
    kg: portions.sum(it => if it.pellet == pellet { it.sacks * it.sack_kg } else { 0 }),
  })
}
