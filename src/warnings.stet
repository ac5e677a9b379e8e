// Decides which orders to warn about, and which warnings are news.
import ./allocation { Cover }
import ./calendar { Day }

// A short order stays listed this long after its date. If it did ship, its harvests haven't been
// entered, and later orders are counting on stems that are gone.
const days_listed_after_shipping = 7

// Each of an order's shipping days is warned about on its own.
pub data Shipment { name: Text, variety: Text, ships: Day }

// How short each threatened shipment was at the last update.
pub type Warned = Map<Shipment, Size>

pub type Status = new | worse | known

pub data Warning { cover: Cover, status: Status }

fn key_of(cover: Cover) -> Shipment {
  Shipment { name: cover.order.name, variety: cover.order.variety, ships: cover.order.ships }
}

pub spec fn is_for(key: Shipment, cover: Cover) -> Bool {
  key.name == cover.order.name
    and key.variety == cover.order.variety
    and key.ships == cover.order.ships
}

pub spec fn has_each_order_once(covers: [Cover]) -> Bool {
  covers.all_distinct(cover => (cover.order.name, cover.order.variety, cover.order.ships))
}

spec fn short_before(warned: Warned, cover: Cover) -> Size? {
  order = cover.order
  warned.get(Shipment { name: order.name, variety: order.variety, ships: order.ships })
}

spec fn is_due(cover: Cover, warned: Warned, today: Day) -> Bool {
  cover.short > 0
    and (today <= cover.order.ships + 7 or cover.short > (short_before(warned, cover) else 0))
}

pub fn to_give(covers: [Cover], warned: Warned, today: Day) -> List<Warning> {
  // Every short order is listed, unless its date has passed and it was reported before.
  claim every cover in covers {
    if cover.short > 0 and (cover.order.ships >= today or not warned.has(key_of(cover))) {
      any warning in result { warning.cover == cover }
    }
  }

  // Only short orders are listed, and the new ones are those that weren't short last time.
  claim every warning in result {
    warning.cover.short > 0 and (warning.status is :new) == not warned.has(key_of(warning.cover))
  }

  // An order is worse just when it's short by more than it was.
  claim every warning in result {
    (warning.status is :worse)
      == (short_before(warned, warning.cover) is some(was) and warning.cover.short > was)
  }

  // Each is listed once, until a week after its date, and after that only if it's news.
  claim result.map(warning => warning.cover) == covers.filter(cover => is_due(cover, warned, today))

  var listed = List<Warning>()
  for cover in covers {
    if cover.short == 0 { continue }
    status: Status = match warned.get(key_of(cover)) {
      none => :new
      some(was) => if cover.short > was { :worse } else { :known }
    }

    if status is :known and today - cover.order.ships > days_listed_after_shipping { continue }
    listed.push(Warning { cover, status })
  }

  listed
}

// An order that has recovered is forgotten, so it's news if it falls short again.
pub fn to_remember(covers: [Cover]) -> Warned {
  proved require has_each_order_once(covers)

  // It keeps the orders that are short, by how much each is, and nothing else.
  claim every cover in covers {
    if cover.short > 0 { short_before(result, cover) is not none }
  }

  claim every key, short in result {
    short > 0 and any cover in covers { is_for(key, cover) and cover.short == short }
  }

  Map.of(covers.filter(cover => cover.short > 0), cover => (key_of(cover), cover.short))
}

// From one update to the next, a shipment that has lost ground is always news, and no other is.
pub proof fn lost_ground_is_news(
  earlier: [Cover],
  later: [Cover],
  was: Cover,
  now: Cover,
  today: Day,
) {
  require has_each_order_once(earlier), earlier.has(was), later.has(now)
  require was.order.name == now.order.name and was.order.variety == now.order.variety
  require was.order.ships == now.order.ships
  claim if to_remember(earlier) returns warned {
    if to_give(later, warned, today) returns listed {
      (now.short > was.short)
        == any warning in listed { warning.cover == now and warning.status is not :known }
    }
  }
}

// A short shipment that the last update didn't have on that day is always listed as new.
pub proof fn an_unseen_shipment_is_news(earlier: [Cover], later: [Cover], now: Cover, today: Day) {
  require has_each_order_once(earlier), later.has(now), now.short > 0
  require every was in earlier {
    was.order.name != now.order.name
      or was.order.variety != now.order.variety
      or was.order.ships != now.order.ships
  }

  claim if to_remember(earlier) returns warned {
    if to_give(later, warned, today) returns listed {
      any warning in listed { warning.cover == now and warning.status is :new }
    }
  }
}
