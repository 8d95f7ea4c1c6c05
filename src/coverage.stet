// Finds the licenses that cover each ask's program, so that a replay needn't compare names.
import ./demand { Ask }
import ./events { Name }
import ./licenses { License }

// Places in the list of licenses. All the asks for a program share one.
pub type Covering = Frozen<List<Size>>

pub spec fn is_in_order(covering: [Size], license_count: Int) -> Bool {
  covering.sorted((a, b) => a < b) and every index in covering { index < license_count }
}

spec fn is_for(covering: [Size], licenses: [License], program: Text) -> Bool {
  is_in_order(covering, licenses.size)
    and every index, license in licenses { covering.has(index) == license.programs.has(program) }
}

pub spec fn is_of(all: [Covering], asks: [Ask], licenses: [License]) -> Bool {
  all.size == asks.size
    and every index, ask in asks { is_for(all[index], licenses, ask.attempt.program) }
}

// Returns a covering for each ask.
pub fn of(asks: [Ask], licenses: [License]) -> List<Covering> {
  claim is_of(result, asks, licenses)

  covered = licenses.map(license => Set.of(license.programs))
  var found = List<Covering>(), by_program = Map<Text, Covering>()
  for done, ask in asks {
    invariant is_of(found, asks[..done], licenses)
    invariant every program, covering in by_program { is_for(covering, licenses, program) }

    program = ask.attempt.program
    found.push(by_program.get_or_insert_by(program, () => Frozen.of(places_of(program, covered))))
  }

  found
}

fn places_of(program: Name, covered: [Set<Name>]) -> List<Size> {
  claim is_in_order(result, covered.size)
  claim every index, programs in covered { result.has(index) == programs.has(program) }

  var places = List<Size>()
  for index, programs in covered {
    if programs.has(program) { places.push(index) }
  }

  places
}
