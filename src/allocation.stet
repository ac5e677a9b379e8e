// Shares one variety's stems among its shipments.
import unicode
import ./batch { Lot }
import ./calendar { Day }
import ./shipment { Promise, Shipment }

// A stem can be shipped on the day that it's cut, or this many days later.
const shelf_days = 3

// The stems that are counted toward a shipment, and how many more it needs.
pub data Cover { shipment: Shipment, promised: Size, lots: List<Lot>, short: Size }

pub spec fn promise_of(cover: Cover) -> Promise {
  Promise { shipment: cover.shipment, stems: cover.promised }
}

pub spec fn stems_of_day(lots: [Lot], day: Int) -> Int {
  lots.sum(lot => if lot.day == day { lot.stems } else { 0 })
}

pub spec fn counted(covers: [Cover], day: Int) -> Int {
  covers.sum(cover => stems_of_day(cover.lots, day))
}

// It ships first, or on the same day and its order's name is first, whatever its case.
spec fn is_ahead(one: Shipment, other: Shipment) -> Bool {
  one.ships < other.ships
    or (one.ships == other.ships and unicode.name_key(one.order) < unicode.name_key(other.order))
}

spec fn takes_stems_from(taker: Cover, cover: Cover) -> Bool {
  cover.short > 0 and any lot in taker.lots { lot.stems > 0 and is_fresh(lot.day, cover.shipment) }
}

// Serves the shipments in turn.
pub fn allocate(supply: Map<Day, Size>, promises: [Promise]) -> List<Cover> {
  // No stem is counted twice: all the shipments together get no more from a day than it has.
  claim every day: Day { counted(result, day) <= (supply.get(day) else 0) }

  // No shipment is left out, and each is short by just what its fresh stems don't cover.
  claim is_permutation(result.map(cover => promise_of(cover)), promises)
  claim every cover in result { adds_up(cover) }

  // A shipment is short only if every stem that it could ship is spoken for.
  claim every cover in result {
    every day: Day {
      if cover.short > 0 and is_fresh(day, cover.shipment) {
        counted(result, day) == (supply.get(day) else 0)
      }
    }
  }

  // No shipment goes short while one that's behind it has a stem that it could ship.
  claim every cover in result {
    every other in result {
      if is_ahead(cover.shipment, other.shipment) { not takes_stems_from(other, cover) }
    }
  }

  queue = promises.sorted_by(promise => promise.shipment.turn())
  var left = copy supply, covers = List<Cover>()
  for promise in queue {
    invariant every day: Day {
      counted(covers, day) + (left.get(day) else 0) == (supply.get(day) else 0)
    }

    covers.push(serve(edit left, promise))
  }

  covers
}

pub spec fn is_fresh(day: Int, shipment: Shipment) -> Bool { 0 <= shipment.ships - day <= 3 }

pub spec fn adds_up(cover: Cover) -> Bool {
  cover.lots.sum(lot => lot.stems) + cover.short == cover.promised
    and every lot in cover.lots { is_fresh(lot.day, cover.shipment) }
}

// Takes the oldest stems first, which leaves the most for the shipments that ship later.
fn serve(edit left: Map<Day, Size>, promise: Promise) -> Cover {
  claim promise_of(result) == promise and adds_up(result)
  claim every day: Day {
    stems_of_day(result.lots, day) + (left.get(day) else 0) == ((old left).get(day) else 0)
  }

  claim every day: Day {
    if result.short > 0 and is_fresh(day, promise.shipment) { (left.get(day) else 0) == 0 }
  }

  shipment = promise.shipment
  var lots = List<Lot>(), short = promise.stems
  for cut in shipment.ships - shelf_days..shipment.ships + 1 {
    edit available = left.get(cut) else continue
    stems = min(short, available)
    available -= stems
    short -= stems
    lots.push(Lot { day: cut, stems })
  }

  Cover { shipment, promised: promise.stems, lots, short }
}
