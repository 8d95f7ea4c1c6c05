// A buyer asks which of their offers to take.
part of replay_routes

const max_mixes = 10_000

type OfferedSeats = Int where 1 <= it <= 1_000_000_000

data GivenOffer { seats: OfferedSeats, price: Price }
type GivenOffers = List<GivenOffer> where 1 <= it.size <= 100

data QuotedLicense { programs: Programs, seats: SeatCount?, offers: GivenOffers? }
type QuotedLicenses = List<QuotedLicense> where 1 <= it.size <= max_licenses

fn QuotedLicense.supply(self) -> Supply {
  match (@seats, @offers) {
    (some(count), none) => :owned(count)
    (none, some(offers)) => {
      are_distinct = Set.of(offers.map(it => it.seats)).size == offers.size
      error.check(are_distinct, "A license's offers must differ in `seats`.", code: "invalid")
      :offered(offers.map(it => Offer { seats: it.seats, price: it.price }))
    }
    else => fail error.bad_request("Give each license either `seats` or `offers`.", code: "invalid")
  }
}

data PlanRequest is Json {
  from: Moment,
  to: Moment,
  licenses: QuotedLicenses,
  max_refusals: Size?,
  max_refusal_percent: Percent?,
  budget: Price?,
  max_department_refusal_percent: Percent?,
}

type Aim = limit(Limit) | budget(Price)

fn PlanRequest.aim(self) -> Aim {
  match (@max_refusals, @max_refusal_percent, @budget) {
    (some(count), none, none) => :limit(:refusals(count))
    (none, some(share), none) => :limit(:percent(share))
    (none, none, some(price)) => :budget(price)
    else => fail error.bad_request(
      "Give exactly one of `max_refusals`, `max_refusal_percent` and `budget`.",
      code: "invalid",
    )
  }
}

fn PlanRequest.candidates(self) -> List<Candidate> {
  candidates = @licenses.map(it => Candidate { programs: it.programs, supply: it.supply() })
  has_offers = candidates.any(it => it.supply is :offered(_))
  error.check(has_offers, "Give at least one license `offers`.", code: "invalid")
  error.check(
    not mixes.are_more_than(max_mixes, candidates),
    "Those offers make more than {max_mixes} mixes.",
    code: "too_many_mixes",
  )
  candidates
}

data PlanReply is Json {
  price: Int,
  seats: List<Size>,
  allowed_refusals: Size?,
  replay: ReplayReply,
}

fn find_plan(caller: SignedIn<Text>, request: Request, asked: PlanRequest) -> Response {
  (period, aim, candidates) = (Period(asked.from, asked.to), asked.aim(), asked.candidates())
  long_reads.run(request, :sizings, state => {
    wanted = demand_for(state, caller, period, mixes.without_seats(candidates))
    department_share = asked.max_department_refusal_percent
    planned = plan_report(wanted, candidates, aim, department_share) else fail error.new(
      422,
      "No mix of those offers meets the limits.",
      code: "unreachable_limit",
    )
    http.json_of(200, planned)
  })
}

// By the figures that the buyer is shown, a mix of that price meets all that they asked for.
spec fn ReplayReply.qualifies(self, price: Int, aim: Aim, department_share: Percent?) -> Bool {
  @is_fair(department_share) and match aim {
    :limit(:refusals(most)) => @refusals <= most
    :limit(:percent(share)) => @refusals * 10_000 <= @attempts * share.units
    :budget(most) => price <= most
  }
}

fn plan_report(
  wanted: Demand,
  candidates: [Candidate],
  aim: Aim,
  department_share: Percent?,
) -> PlanReply? {
  // A buyer is never told to buy a license that nobody used, and that's the only failure.
  claim succeeds == every candidate in candidates {
    candidate.supply is :owned(_) or candidate.programs.any(it => wanted.has_use_of(it))
  }

  // The price, the counts and the replay are those of one mix of the offers, which qualifies.
  claim if succeeds and result is some(reply) {
    reply.replay.qualifies(reply.price, aim, department_share) and any mix: List<Offer> {
      mixes.is_mix_of(mix, candidates)
        and reply.price == mix.sum(it => it.price)
        and reply.seats == mix.map(it => it.seats)
        and identical(reply.replay, report(wanted, mixes.to_licenses(mix, candidates)))
    }
  }

  claim if succeeds and result is some(reply) {
    match aim {
      :limit(limit) => reply.allowed_refusals == limit.allowed(reply.replay.attempts)
      :budget(_) => reply.allowed_refusals is none
    }
  }

  claim if succeeds and result is some(reply) and aim is :limit(limit) {
    reply.replay.serves(mixes.offered_programs(candidates), limit, wanted)
  }

  // If the replay of any mix qualifies, there's a plan, and that mix is no better.
  claim every mix: List<Offer> {
    price = mix.sum(it => it.price)
    counts = mix.map(it => it.seats)
    if succeeds
        and mixes.is_mix_of(mix, candidates)
        and report(wanted, mixes.to_licenses(mix, candidates)) returns other
        and other.qualifies(price, aim, department_share)
        and (if aim is :limit(limit) {
          other.serves(mixes.offered_programs(candidates), limit, wanted)
        }) {
      result is some(reply) and match aim {
        :limit(_) =>
          (reply.price, reply.replay.refusals, reply.seats) <= (price, other.refusals, counts)
        :budget(_) =>
          (reply.replay.refusals, reply.price, reply.seats) <= (other.refusals, price, counts)
      }
    }
  }

  for index, candidate in candidates {
    if candidate.supply is :offered(_) and not wanted.has_use_of_any(candidate.programs) {
      fail error.new(
        422,
        "No program of license {index + 1} (`licenses[{index}]`) was used in the period. Names are compared exactly.",
        code: "no_use",
      )
    }
  }

  goal: Goal = match aim {
    :limit(limit) => :max_refusals(limit.allowed(wanted.attempt_count()))
    :budget(price) => :budget(price)
  }

  bought = mixes.offered_programs(candidates)
  purchase = if aim is :limit(limit) { limit.on_purchase(bought) } else { none }
  plan =
    try planning.best(wanted, candidates, goal, Shares { department: department_share, purchase })
  PlanReply {
    price: plan.price,
    seats: plan.counts(),
    allowed_refusals: if goal is :max_refusals(most) { most } else { none },
    replay: report(wanted, mixes.to_licenses(plan.mix, candidates)),
  }
}
