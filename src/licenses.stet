// The licenses that a replay is given.
import ./events { Name }

// A license that covers several programs is a bundle.
pub data License { programs: List<Name>, seats: Size }

pub spec fn resized(licenses: [License], index: Size, seats: Size) -> [License] {
  license = licenses.get(index) else return licenses
  licenses.with_item_at(index, License { ..license, seats })
}

pub fn with_seats(licenses: [License], index: Size, seats: Size) -> List<License> {
  require index < licenses.size
  claim result.size == licenses.size
  claim every at, license in result {
    license == if at == index { License { ..licenses[at], seats } } else { licenses[at] }
  }

  claim result == resized(licenses, index, seats)

  var changed = copy licenses
  changed[index].seats = seats
  changed
}
