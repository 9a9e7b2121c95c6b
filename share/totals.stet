// Adds up sacks by pellet size, for one cage or for a whole boat.
import ./delivery { Delivery, Portion }
import ./feed_table { Pellet }

// `sacks` includes those that are `loaded`.
pub data Total { key pellet: Pellet, sacks: Int, loaded: Int, kg: Int }

// Smallest pellet first. A size that has no sacks is left out.
pub fn by_pellet(deliveries: [Delivery]) -> List<Total> {
  claim every i in 1..result.size { result[i - 1].pellet < result[i].pellet }
  claim every delivery in deliveries {
    every portion in delivery.portions {
      portion.sacks == 0 or any total in result { total.pellet == portion.pellet }
    }
  }

  claim every total in result {
    total.sacks == deliveries.sum(it => sacks_of(it, total.pellet))
      and total.loaded == deliveries.sum(it => loaded_of(it, total.pellet))
      and total.kg == deliveries.sum(it => kg_of(it, total.pellet))
  }

  sizes_in(deliveries).map(pellet => total_for(deliveries, pellet))
}

fn sizes_in(deliveries: [Delivery]) -> List<Pellet> {
  claim every i in 1..result.size { result[i - 1] < result[i] }
  claim every delivery in deliveries { lists_sizes(result, delivery.portions) }

  var pellets = List<Pellet>()
  for done, delivery in deliveries {
    invariant pellets.all_distinct(it => it.units)
    invariant every earlier in deliveries[..done] { lists_sizes(pellets, earlier.portions) }

    for at, portion in delivery.portions {
      invariant pellets.all_distinct(it => it.units)
      invariant every earlier in deliveries[..done] { lists_sizes(pellets, earlier.portions) }
      invariant lists_sizes(pellets, delivery.portions[..at])

      if portion.sacks > 0 and not pellets.has(portion.pellet) { pellets.push(portion.pellet) }
    }
  }

  pellets.sorted_by(pellet => pellet.units)
}

fn total_for(deliveries: [Delivery], pellet: Pellet) -> Total {
  claim result.pellet == pellet
  claim result.sacks == deliveries.sum(it => sacks_of(it, pellet))
  claim result.loaded == deliveries.sum(it => loaded_of(it, pellet))
  claim result.kg == deliveries.sum(it => kg_of(it, pellet))

  var total = Total { pellet, sacks: 0, loaded: 0, kg: 0 }
  for delivery in deliveries {
    sacks = delivery.portions.sum(it => if it.pellet == pellet { it.sacks } else { 0 })
    total.sacks += sacks
    if delivery.status is :loaded(_) { total.loaded += sacks }
    total.kg += delivery.portions.sum(it => if it.pellet == pellet {
      it.sacks * it.sack_kg
    } else {
      0
    })
  }

  total
}

// ## What the claims mean

pub spec fn sacks_of(delivery: Delivery, pellet: Pellet) -> Int {
  delivery.portions.sum(portion => if portion.pellet == pellet { portion.sacks } else { 0 })
}

pub spec fn loaded_of(delivery: Delivery, pellet: Pellet) -> Int {
  if delivery.status is :loaded(_) { sacks_of(delivery, pellet) } else { 0 }
}

pub spec fn kg_of(delivery: Delivery, pellet: Pellet) -> Int {
  delivery.portions.sum(portion => if portion.pellet == pellet {
    portion.sacks * portion.sack_kg
  } else {
    0
  })
}

spec fn lists_sizes(pellets: [Pellet], portions: [Portion]) -> Bool {
  every portion in portions { portion.sacks == 0 or pellets.has(portion.pellet) }
}
