// Shares one variety's stems among its orders.
import unicode
import ./batch { Lot }
import ./calendar { Day }

// A stem can be shipped on the day that it's cut, or this many days later.
const shelf_days = 3

// One shipment of an order.
pub data Order { name: Text, variety: Text, ships: Day, stems: Size }

// Shipments are served and listed by date, and then by name, whatever its case.
pub fn Order.turn(self) -> (Day, Text) { (@ships, unicode.name_key(@name)) }

// The stems that are counted toward an order, and how many more it needs.
pub data Cover { order: Order, lots: List<Lot>, short: Size }

pub spec fn stems_of_day(lots: [Lot], day: Int) -> Int {
  lots.sum(lot => if lot.day == day { lot.stems } else { 0 })
}

pub spec fn counted(covers: [Cover], day: Int) -> Int {
  covers.sum(cover => stems_of_day(cover.lots, day))
}

// It ships first, or on the same day and its name is first, whatever its case.
spec fn is_ahead(order: Order, other: Order) -> Bool {
  order.ships < other.ships
    or (order.ships == other.ships and unicode.name_key(order.name) < unicode.name_key(other.name))
}

spec fn takes_stems_from(taker: Cover, cover: Cover) -> Bool {
  cover.short > 0 and any lot in taker.lots { lot.stems > 0 and is_fresh(lot.day, cover.order) }
}

// Serves the orders in turn.
pub fn allocate(supply: Map<Day, Size>, orders: [Order]) -> List<Cover> {
  // No stem is counted twice: all the orders together get no more from a day than it has.
  claim every day: Day { counted(result, day) <= (supply.get(day) else 0) }

  // No order is left out, and each is short by just what its fresh stems don't cover.
  claim is_permutation(result.map(cover => cover.order), orders)
  claim every cover in result { adds_up(cover) }

  // An order is short only if every stem that it could ship is spoken for.
  claim every cover in result {
    every day: Day {
      if cover.short > 0 and is_fresh(day, cover.order) {
        counted(result, day) == (supply.get(day) else 0)
      }
    }
  }

  // No order goes short while one that's behind it has a stem that it could ship.
  claim every cover in result {
    every other in result {
      if is_ahead(cover.order, other.order) { not takes_stems_from(other, cover) }
    }
  }

  queue = orders.sorted_by(order => order.turn())
  var left = copy supply, covers = List<Cover>()
  for order in queue {
    invariant every day: Day {
      counted(covers, day) + (left.get(day) else 0) == (supply.get(day) else 0)
    }

    covers.push(serve(edit left, order))
  }

  covers
}

pub spec fn is_fresh(day: Int, order: Order) -> Bool { 0 <= order.ships - day <= 3 }

pub spec fn adds_up(cover: Cover) -> Bool {
  cover.lots.sum(lot => lot.stems) + cover.short == cover.order.stems
    and every lot in cover.lots { is_fresh(lot.day, cover.order) }
}

// Takes the oldest stems first, which leaves the most for the orders that ship later.
fn serve(edit left: Map<Day, Size>, order: Order) -> Cover {
  claim result.order == order and adds_up(result)
  claim every day: Day {
    stems_of_day(result.lots, day) + (left.get(day) else 0) == ((old left).get(day) else 0)
  }

  claim every day: Day {
    if result.short > 0 and is_fresh(day, order) { (left.get(day) else 0) == 0 }
  }

  var lots = List<Lot>(), short = order.stems
  for cut in order.ships - shelf_days..order.ships + 1 {
    edit available = left.get(cut) else continue
    stems = min(short, available)
    available -= stems
    short -= stems
    lots.push(Lot { day: cut, stems })
  }

  Cover { order, lots, short }
}
