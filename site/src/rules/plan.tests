import ../samples { small_cast, small_plan, small_surveyed }
import ./schedule { Schedule }

// The page saved this before clips had turns.
const without_turns = """
  \{"first_date":"2030-01-01","design":\{"storey_height":4.00,"span":20,"supports":\{
  "west":\{"stiffness":40,"area":1.0,"floor_load":20000,"cladding_load":10000,"creep":0.00,"half_time":100,"shrinkage":0.00},
  "core":\{"stiffness":40,"area":1.0,"floor_load":10000,"cladding_load":0,"creep":0.00,"half_time":100,"shrinkage":0.00},
  "east":\{"stiffness":40,"area":1.0,"floor_load":40000,"cladding_load":10000,"creep":0.00,"half_time":100,"shrinkage":0.00}}},
  "clips":[\{"id":2,"lane":"pour","start":30,"length":2,"pace":5},\{"id":1,"lane":"pour","start":0,"length":4,"pace":10}],
  "target":100,"tolerance":1}
  """

test "a plan that has no turns goes in the order of its starts" {
  expect Schedule(json.decode<Plan>(without_turns).clips).pours == [9, 19, 29, 39, 44, 49]
}

test "every plan reads back as it was saved" (plan: Plan) {
  expect json.try_decode<Plan>(json.encode(plan)) == plan
}

test "a plan that was saved before floors could be cast has none" {
  old_clips = `{"id":2,"lane":"pour","start":30,"length":2,"pace":5},{"id":1,"lane":"pour","start":0,"length":4,"pace":10}`
  small_clips = `{"id":1,"lane":"pour","start":0,"length":4,"pace":10,"turn":0},{"id":2,"lane":"west_cladding","start":50,"length":2,"pace":5,"turn":0}`
  plan = json.decode<Plan>(without_turns.replace(old_clips, small_clips))
  expect plan == small_plan() and plan.cast == []
}

test "a saved plan whose clips disagree with its cast floors isn't read" {
  saved = json.encode(small_cast(2))
  expect json.try_decode<Plan>(saved) == small_cast(2)
  expect json.try_decode<Plan>(saved.replace(`"poured":19`, `"poured":18`)) is none
  expect json.try_decode<Plan>(saved.replace(`"length":4`, `"length":1`)) is none
}

test "a saved plan's step has to be one of the four" {
  saved = json.encode(Plan { ..small_plan(), step: 5 })
  for step in -1..=11 {
    plan = json.try_decode<Plan>(saved.replace(`"step":5`, `"step":` + "{step}"))
    expect (plan is not none) == [1, 2, 5, 10].has(step)
  }
}

test "a saved number is read at each of its limits, and not past them" {
  saved = json.encode(small_surveyed())
  for (key, value, under, low, high, over) in [
    (`"first_date":"`, "2030", "1899", "1900", "2200", "2201"),
    (`"storey_height":`, "4.00", "2.49", "2.50", "6.00", "6.01"),
    (`"span":`, "20", "9", "10", "100", "101"),
    (`"stiffness":`, "40", "9", "10", "250", "251"),
    (`"area":`, "1.0", "0.4", "0.5", "200.0", "200.1"),
    (`"floor_load":`, "20000", "-1", "0", "50000", "50001"),
    (`"cladding_load":`, "10000", "-1", "0", "50000", "50001"),
    (`"creep":`, "0.00", "-0.01", "0.00", "5.00", "5.01"),
    (`"half_time":`, "100", "0", "1", "2000", "2001"),
    (`"shrinkage":`, "0.00", "-0.01", "0.00", "1.00", "1.01"),
    (`"pace":`, "5", "0", "1", "30", "31"),
    (`"tolerance":`, "1", "0", "1", "25", "26"),
    (`"west":`, "2.5", "-1000.0", "-999.9", "999.9", "1000.0"),
    // A cast height that began as a suggestion can be more than can be typed.
    (`"west":`, "8", "-1000", "-999", "1000", "{Int.max_value()}"),
  ] {
    are_read = [under, low, high, over].map(
      number => json.try_decode<Plan>(saved.replace(key + value, key + number)) is not none
    )

    expect are_read == [false, true, true, false]
  }
}
