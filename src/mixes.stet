// The ways to choose among a buyer's offers.
import ./events { Name }
import ./licenses { License }

pub type Price = Int where 0 <= it <= 1_000_000_000_000

// The price is for all of the seats.
pub data Offer { seats: Size, price: Price }

pub type Supply = owned(Size) | offered(List<Offer>)

// A license whose count may still have to be chosen.
pub data Candidate { programs: List<Name>, supply: Supply }

// A mix has one of these for each license.
pub spec fn Supply.allows(self, taken: Offer) -> Bool {
  match self {
    :owned(seats) => taken.seats == seats and taken.price == 0
    :offered(offers) => offers.has(taken) or taken.seats == 0 and taken.price == 0
  }
}

pub spec fn is_mix_of(mix: [Offer], candidates: [Candidate]) -> Bool {
  mix.size == candidates.size
    and every index, candidate in candidates { candidate.supply.allows(mix[index]) }
}

// The licenses by which a mix is judged.
pub spec fn licenses_of(mix: [Offer], candidates: [Candidate]) -> [License] {
  range_list(0, candidates.size).map(index => License {
    programs: candidates[index].programs,
    seats: mix.get(index)?.seats else 0,
  })
}

pub fn to_licenses(mix: [Offer], candidates: [Candidate]) -> List<License> {
  require mix.size == candidates.size
  claim result == licenses_of(mix, candidates)

  List.filled_by(mix.size, index => License {
    programs: candidates[index].programs,
    seats: mix[index].seats,
  })
}

pub fn without_seats(candidates: [Candidate]) -> List<License> {
  candidates.map(it => License { programs: it.programs, seats: 0 })
}

pub fn offered_programs(candidates: [Candidate]) -> List<Name> {
  claim every name: Name {
    result.has(name) == candidates.any(it => it.supply is :offered(_) and it.programs.has(name))
  }

  candidates.filter(it => it.supply is :offered(_)).flat_map(it => it.programs)
}

fn Supply.choices(self) -> List<Offer> {
  claim every taken: Offer { result.has(taken) == @allows(taken) }

  match self {
    :owned(seats) => [Offer { seats, price: 0 }]
    :offered(offers) => [Offer { seats: 0, price: 0 }] + offers
  }
}

// This stops counting at the limit, since the whole number may have hundreds of digits.
pub fn are_more_than(limit: Size, candidates: [Candidate]) -> Bool {
  var count = 1
  for candidate in candidates {
    count *= candidate.supply.choices().size
    if count > limit { break }
  }

  count > limit
}

pub fn all(candidates: [Candidate]) -> List<List<Offer>> {
  claim every mix: List<Offer> { result.has(mix) == is_mix_of(mix, candidates) }

  var mixes: List<List<Offer>> = [[]]
  for done, candidate in candidates {
    invariant every mix: List<Offer> { mixes.has(mix) == is_mix_of(mix, candidates[..done]) }

    choices = candidate.supply.choices()
    prove every mix: List<Offer> {
      if is_mix_of(mix, candidates[..done + 1]) {
        mixes.has(mix[..done]) and choices.has(mix[done]) and mix == mix[..done] + [mix[done]]
      }
    }

    mixes = mixes.flat_map(mix => choices.map(taken => mix + [taken]))
  }

  mixes
}
