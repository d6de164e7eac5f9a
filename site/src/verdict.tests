import ./campaign
import ./fixtures { plan_of, small_map, small_plan, vast }

test "the verdict depends on the fuel" {
  expect judge(small_plan) == :par(5)
  expect judge(plan_of(small_map, "A1:9 B1:9 C1:9 A2:9 D3:0")) == :par(4)
  expect judge(plan_of(small_map, "A1:3 B1:3 C1:3 A2:3 D3:3")) == :faulty(:unwinnable)
}

test "a plan that could be won is still refused if it's illegal" {
  expect judge(plan_of(small_map, "A1:25 B1:9 C1:9 A2:9 D3:9"))
    == :faulty(:illegal([:overfilled(0)]))
}

test "trucks that start at home still have to take the mail, and share only after an order" {
  expect judge(plan_of("DO#\n###\n###", "A1:2 A1:2 A1:2 A1:2 A1:2")) == :par(2)

  // The first order only shares out the ten cans, since the empty trucks go nowhere.
  expect judge(plan_of("DO#\n###\n###", "A1:10 A1:0 A1:0 A1:0 A1:0")) == :par(3)
}

test "a copy of any of the twelve has its par" {
  set_time_limit(120s)
  for charted in campaign.routes { expect judge(Plan.of(charted)) == :par(charted.par) }
}

test "a search that's too long isn't called unwinnable" {
  set_time_limit(120s)
  expect judge(vast.plan()) == :faulty(:too_big)
}
