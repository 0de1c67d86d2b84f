import ./design { Figures }

// Each floor squeezes a storey by exactly 1 mm: 10,000 kN × 4 m ÷ (40 GPa × 1 m²).
const elastic = Figures {
  stiffness: 40,
  area: 1,
  floor_load: 10_000,
  cladding_load: 5000,
  creep: 0,
  half_time: 100,
  shrinkage: 0,
}

fn settled_mm(
  figures: Figures,
  pours: List<Int>,
  day: Int,
  claddings: List<Int> = [],
) -> List<F64> {
  shaft = Shaft { figures, storey_height: 4, pours, claddings }
  Settling(shaft).on(day).map(nanometres => F64(nanometres) / 1e6)
}

test "without creep the middle settles most, and the roof not at all" {
  expect settled_mm(elastic, [1, 2, 3, 4, 5], 9) == [4.0, 6.0, 6.0, 4.0, 0.0]
}

test "a floor's weight counts from the day that it's poured" {
  expect settled_mm(elastic, [10, 20, 30], 19) == [0.0, 0.0, 0.0]
  expect settled_mm(elastic, [10, 20, 30], 20) == [1.0, 0.0, 0.0]
}

test "cladding that's hung before a floor is poured doesn't settle that floor" {
  expect settled_mm(elastic, [10, 20], 30, claddings: [15]) == [1.5, 0.0]
  expect settled_mm(elastic, [10, 20], 30, claddings: [25]) == [1.5, 0.5]
}

test "creep and shrinkage are half done at the half time" {
  expect settled_mm(Figures { ..elastic, creep: 2 }, [10], 110) == [1.0]
  expect settled_mm(Figures { ..elastic, shrinkage: 0.3 }, [10], 110) == [0.6]
}

test "creep that's over before a floor is poured doesn't settle that floor" {
  // The first floor's weight creeps from 1 mm to 1.5 mm, and the second's by 2 × 4/3 mm.
  upper = settled_mm(Figures { ..elastic, creep: 2 }, [0, 100], 300)[1]
  expect upper.is_near(0.5 + 8.0 / 3.0, 1e-5)
}
