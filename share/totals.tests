import ./delivery { Mark, mg_per_kg, Portion }

fn portion(pellet: Pellet, sacks: Size, sack_kg: Int) -> Portion {
  Portion { pellet, sacks, sack_kg, ration_mg: sacks * sack_kg * mg_per_kg, carried_mg: 0 }
}

test "each size is added up on its own, at the weight that its sacks had" {
  mark = Mark { by: "Sam", at: Moment.epoch() }
  deliveries = [
    Delivery { week: 1, fish: 9, status: :loaded(mark), portions: [portion(3.0, 4, 25)] },
    Delivery {
      week: 1,
      fish: 9,
      status: :planned,
      portions: [portion(3.0, 1, 20), portion(2.0, 2, 20)],
    },
    Delivery { week: 1, fish: 9, status: :planned, portions: [portion(1.0, 0, 20)] },
  ]

  expect by_pellet(deliveries) == [
    Total { pellet: 2.0, sacks: 2, loaded: 0, kg: 40 },
    Total { pellet: 3.0, sacks: 5, loaded: 4, kg: 120 },
  ]
}
