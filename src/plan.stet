// Works out one field's recommendation: advice, less credits, met by products under its caps.
// plan_promises.stet says what's promised of it.
part plan_promises

import time { Date }
import ./advice { Advice, Crop, Lookup, is_advised }
import ./bounds { is_in_force, is_within_caps, is_within_limits, room_under }
import ./credits { Credit, credited, left_in_soil }
import ./doses { Dose, spread, supplied }
import ./mix {
  is_blamed_bound_full, is_blamed_bound_in_force, is_chosen_for, is_cut_or_left_out, is_left_out,
  is_raised,
}
import ./passes { Pass, Schedule, any_time }
import ./products { Product, Products, label_units }
import ./soil { Months, SoilTest, TestProblem, is_current }
import ./units {
  Figure, Hundredths, Need, PositiveFigure, Pounds, Rate, Weight, millionths, pounds,
}

pub data Field {
  name: Text,
  acres: PositiveFigure,
  crop: Crop,
  soil: SoilTest,
  caps: Map<Text, Figure>,  // The most fertilizer allowed, in pounds of each nutrient per acre.
  credits: List<Credit>,
  schedule: Schedule?,
}

pub fn Field.passes(self) -> [Pass] {
  claim if @schedule is some(schedule) {
    identical(result, schedule.passes)
  } else {
    result.size == 1 and result[0].products is none and result[0].limits.is_empty()
  }

  if @schedule is some(schedule) { schedule.passes } else { any_time }
}

// What's the same for every field in a run.
pub data Season { date: Date, test_valid_months: Months, products: Products }

// The arithmetic for one nutrient, in pounds per acre.
pub data Balance {
  nutrient: Text,
  advice: Lookup,
  credit: Pounds,
  need: Need,
  supplied: Pounds,
  shortfall: Pounds,
}

pub type Outcome = needs_test(TestProblem) | rates(balances: List<Balance>, doses: List<Dose>)

// Only this module can make a plan, so every sheet and order is written from one that keeps this.
pub type Plan {
  pub readonly field: Field,
  pub readonly outcome: Outcome,
  pub readonly season: ProofOnly<Season>,
}
  claim is_outcome_for(@outcome, @field, @season)

pub fn Plan.new(take field: Field, season: Season) -> Plan {
  claim identical(result.field, old field) and identical(result.season, season)

  outcome = work_out(field, season)
  Plan { field, outcome, season: proof_only(season) }
}

fn work_out(field: Field, season: Season) -> Outcome {
  claim is_outcome_for(result, field, season)

  if field.soil.problem(season.date, season.test_valid_months, field.crop.readings())
      is some(problem) {
    return :needs_test(problem)
  }

  unfertilized = field.crop.advice.map(advice => balance_before_fertilizer(advice, field))
  needs = Map.of(unfertilized, balance => (balance.nutrient, balance.need))
  doses = mix.choose(season.products, field.passes(), needs, field.caps)
  balances = unfertilized.map(balance => balance.with_doses(doses))
  :rates(balances, doses)
}

fn balance_before_fertilizer(advice: Advice, field: Field) -> Balance {
  claim is_need_right(result, advice, field)

  lookup = advice.rule.look_up(field.soil.readings)
  credit = credited(field.credits, advice.nutrient)
  need = max(pounds(lookup.rate) - credit, 0)
  Balance { nutrient: advice.nutrient, advice: lookup, credit, need, supplied: 0, shortfall: need }
}

fn Balance.with_doses(self, doses: [Dose]) -> Balance {
  total = supplied(doses, @nutrient)
  Balance { ..self, supplied: total, shortfall: max(@need - total, 0) }
}

// A request for a soil test has no passes to show, whatever the field's schedule.
pub fn Plan.shows_schedule(self) -> Bool {
  @outcome is :rates(_, _) and @field.schedule is not none
}

// Returns the pounds per acre of a product that the plan says to spread, in all its passes.
pub fn Plan.rate_of(self, product: Str) -> Hundredths {
  claim result.units == planned_rate(self, product) and result >= 0

  :rates(_, doses) = @outcome else return 0
  doses.sum(dose => if dose.product.name == product { dose.rate } else { 0 })
}

// The same, in hundredths of a pound.
pub spec fn planned_rate(plan: Plan, product: Str) -> Int {
  :rates(_, doses) = plan.outcome else return 0
  doses.sum(dose => if dose.product.name == product { dose.rate.units } else { 0 })
}

// Returns the pounds of a product that the whole field takes.
pub fn Plan.pounds_of(self, product: Str) -> Weight {
  claim result.units == @field.acres.units * planned_rate(self, product) and result >= 0

  Weight.units(@field.acres.units * @rate_of(product).units)
}

// Returns the pounds of one dose that the whole field takes.
pub fn Field.pounds_of(self, dose: Dose) -> Weight {
  claim result.units == @acres.units * dose.rate.units

  Weight.units(@acres.units * dose.rate.units)
}
