// A buyer asks which of their offers to take.
part of replay_routes

const max_mixes = 10_000

type OfferedSeats = Int where 1 <= it <= 1_000_000_000

data GivenOffer { seats: OfferedSeats, price: Price }
type GivenOffers = List<GivenOffer> where 1 <= it.size <= 100

data QuotedLicense { programs: Programs, seats: SeatCount?, offers: GivenOffers? }
type QuotedLicenses = List<QuotedLicense> where 1 <= it.size <= max_licenses

fn QuotedLicense.supply(self) -> Supply {
  match (@seats, @offers) {
    (some(count), none) => :owned(count)
    (none, some(offers)) => {
      are_distinct = Set.of(offers.map(it => it.seats)).size == offers.size
      error.check(are_distinct, "A license's offers must differ in `seats`.", code: "invalid")
      :offered(offers.map(it => Offer { seats: it.seats, price: it.price }))
    }
    else => fail error.bad_request("Give each license either `seats` or `offers`.", code: "invalid")
  }
}

data PlanRequest is Json {
  from: Moment,
  to: Moment,
  licenses: QuotedLicenses,
  max_refusals: Size?,
  max_refusal_percent: Percent?,
  budget: Price?,
  max_department_refusal_percent: Percent?,
}

fn PlanRequest.limits(self) -> Limits {
  goal: Goal = match (@max_refusals, @max_refusal_percent, @budget) {
    (some(count), none, none) => :max_refusals(count)
    (none, some(share), none) => :max_percent(share)
    (none, none, some(price)) => :budget(price)
    else => fail error.bad_request(
      "Give exactly one of `max_refusals`, `max_refusal_percent` and `budget`.",
      code: "invalid",
    )
  }

  Limits { goal, department_share: @max_department_refusal_percent }
}

fn PlanRequest.candidates(self) -> List<Candidate> {
  candidates = @licenses.map(it => Candidate { programs: it.programs, supply: it.supply() })
  has_offers = candidates.any(it => it.supply is :offered(_))
  error.check(has_offers, "Give at least one license `offers`.", code: "invalid")
  error.check(
    not mixes.are_more_than(max_mixes, candidates),
    "Those offers make more than {max_mixes} mixes.",
    code: "too_many_mixes",
  )
  candidates
}

data PlanReply is Json {
  price: Int,
  seats: List<Size>,
  allowed_refusals: Size?,
  replay: ReplayReply,
}

fn find_plan(caller: SignedIn<Text>, request: Request, asked: PlanRequest) -> Response {
  (period, limits, candidates) = (Period(asked.from, asked.to), asked.limits(), asked.candidates())
  long_reads.run(request, :sizings, state => {
    wanted = demand_for(state, caller, period, mixes.without_seats(candidates))
    planned = plan_report(wanted, candidates, limits) else fail error.new(
      422,
      "No mix of those offers meets the limits.",
      code: "unreachable_limit",
    )
    http.json_of(200, planned)
  })
}

fn plan_report(wanted: Demand, candidates: [Candidate], limits: Limits) -> PlanReply? {
  spec bought = mixes.offered_programs(candidates)

  // A buyer is never told to buy a license that nobody used, and that's the only failure.
  claim succeeds == every candidate in candidates {
    candidate.supply is :owned(_) or candidate.programs.any(it => wanted.has_use_of(it))
  }

  // The price, the counts and the replay are those of one mix of the offers, which meets the
  // limits.
  claim if succeeds and result is some(reply) {
    limits.are_met(wanted, bought, reply.price, reply.replay.turned_away) and any mix: List<Offer> {
      mixes.is_mix_of(mix, candidates)
        and reply.price == mix.sum(it => it.price)
        and reply.seats == mix.map(it => it.seats)
        and identical(reply.replay, report(wanted, mixes.to_licenses(mix, candidates)))
    }
  }

  claim if succeeds and result is some(reply) {
    reply.allowed_refusals == limits.goal.allowed(reply.replay.attempts)
  }

  // If the replay of any mix meets the limits, there's a plan, and that mix is no better.
  claim every mix: List<Offer> {
    price = mix.sum(it => it.price)
    counts = mix.map(it => it.seats)
    if succeeds
        and mixes.is_mix_of(mix, candidates)
        and report(wanted, mixes.to_licenses(mix, candidates)) returns other
        and limits.are_met(wanted, bought, price, other.turned_away) {
      result is some(reply) and match limits.goal {
        :max_refusals(_) | :max_percent(_) =>
          (reply.price, reply.replay.refusals, reply.seats) <= (price, other.refusals, counts)
        :budget(_) =>
          (reply.replay.refusals, reply.price, reply.seats) <= (other.refusals, price, counts)
      }
    }
  }

  for index, candidate in candidates {
    if candidate.supply is :offered(_) and not wanted.has_use_of_any(candidate.programs) {
      fail error.new(
        422,
        "No program of license {index + 1} (`licenses[{index}]`) was used in the period. Names are compared exactly.",
        code: "no_use",
      )
    }
  }

  plan = try planning.best(wanted, candidates, limits)
  shown = report(wanted, mixes.to_licenses(plan.mix, candidates))
  PlanReply {
    price: plan.price,
    seats: plan.counts(),
    allowed_refusals: limits.goal.allowed(shown.attempts),
    replay: shown,
  }
}
