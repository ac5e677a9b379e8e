// Decides which orders to warn about, and which warnings are news.
import ./allocation { Cover }
import ./calendar { Day }
import ./scope { Scope }
import ./shipment { Shipment }

// A short order stays listed this long after its date. If it did ship, its harvests haven't been
// entered, and later orders are counting on stems that are gone.
const days_listed_after_shipping = 7

// How short each threatened shipment was at the last update that showed it, or at its best since.
pub type Warned = Map<Shipment, Size>

pub type Status = new | worse | known

pub data Warning { cover: Cover, status: Status }

fn key_of(cover: Cover) -> Shipment {
  Shipment { order: cover.order.name, variety: cover.order.variety, ships: cover.order.ships }
}

pub spec fn is_for(key: Shipment, cover: Cover) -> Bool {
  key.order == cover.order.name
    and key.variety == cover.order.variety
    and key.ships == cover.order.ships
}

pub spec fn has_each_order_once(covers: [Cover]) -> Bool {
  covers.all_distinct(cover => (cover.order.name, cover.order.variety, cover.order.ships))
}

spec fn short_before(warned: Warned, cover: Cover) -> Size? {
  order = cover.order
  warned.get(Shipment { order: order.name, variety: order.variety, ships: order.ships })
}

spec fn is_due(cover: Cover, warned: Warned, today: Day) -> Bool {
  cover.short > 0
    and (today <= cover.order.ships + 7 or cover.short > (short_before(warned, cover) else 0))
}

pub fn to_give(covers: [Cover], warned: Warned, today: Day, scope: Scope) -> List<Warning> {
  // Every short order in scope is listed, unless its date has passed and it was reported before.
  claim every cover in covers {
    if scope.shows(cover.order.variety)
        and cover.short > 0
        and (cover.order.ships >= today or not warned.has(key_of(cover))) {
      any warning in result { warning.cover == cover }
    }
  }

  // Only short orders are listed, and the new ones are those that weren't short last time.
  claim every warning in result {
    warning.cover.short > 0 and (warning.status is :new) == not warned.has(key_of(warning.cover))
  }

  // An order is worse just when it's short by more than it was.
  claim every warning in result {
    (warning.status is :worse)
      == (short_before(warned, warning.cover) is some(was) and warning.cover.short > was)
  }

  // Each is listed once, until a week after its date, and after that only if it's news.
  claim result.map(warning => warning.cover)
    == covers.filter(cover => scope.shows(cover.order.variety) and is_due(cover, warned, today))

  var listed = List<Warning>()
  for cover in covers {
    if cover.short == 0 or not scope.shows(cover.order.variety) { continue }
    status: Status = match warned.get(key_of(cover)) {
      none => :new
      some(was) => if cover.short > was { :worse } else { :known }
    }

    if status is :known and today - cover.order.ships > days_listed_after_shipping { continue }
    listed.push(Warning { cover, status })
  }

  listed
}

// How much of an order's shortfall the grower has been told of, once this scope has been shown.
spec fn short_told(cover: Cover, warned: Warned, scope: Scope) -> Int {
  if scope.shows(cover.order.variety) { return cover.short }
  min(cover.short, short_before(warned, cover) else 0)
}

// An order that has recovered is forgotten, so it's news if it falls short again. Ground that a
// hidden order has lost isn't remembered, so it's still news when its variety is shown.
pub fn to_remember(covers: [Cover], warned: Warned, scope: Scope) -> Warned {
  proved require has_each_order_once(covers)

  // It keeps the orders that are known to be short, by how much each is, and nothing else.
  claim every cover in covers {
    if short_told(cover, warned, scope) > 0 { short_before(result, cover) is not none }
  }

  claim every key, short in result {
    short > 0 and any cover in covers {
      is_for(key, cover) and short_told(cover, warned, scope) == short
    }
  }

  var told: Warned = Map()
  for cover in covers {
    if cover.short == 0 { continue }
    key = key_of(cover)
    if scope.shows(key.variety) {
      told[key] = cover.short
    } else if warned.get(key) is some(was) and was > 0 {
      told[key] = min(was, cover.short)
    }
  }

  told
}

// From one update that shows a shipment to the next, it's news just when it has lost ground.
pub proof fn lost_ground_is_news(
  earlier: [Cover],
  later: [Cover],
  was: Cover,
  now: Cover,
  today: Day,
  older: Warned,
  first: Scope,
  second: Scope,
) {
  require has_each_order_once(earlier), earlier.has(was), later.has(now)
  require was.order.name == now.order.name and was.order.variety == now.order.variety
  require was.order.ships == now.order.ships
  require first.shows(now.order.variety), second.shows(now.order.variety)
  claim if to_remember(earlier, older, first) returns warned {
    if to_give(later, warned, today, second) returns listed {
      (now.short > was.short)
        == any warning in listed { warning.cover == now and warning.status is not :known }
    }
  }
}

// A short shipment that the last update didn't have on that day is always listed as new.
pub proof fn an_unseen_shipment_is_news(
  earlier: [Cover],
  later: [Cover],
  now: Cover,
  today: Day,
  older: Warned,
  first: Scope,
  second: Scope,
) {
  require has_each_order_once(earlier), later.has(now), now.short > 0
  require second.shows(now.order.variety)
  require every was in earlier {
    was.order.name != now.order.name
      or was.order.variety != now.order.variety
      or was.order.ships != now.order.ships
  }

  claim if to_remember(earlier, older, first) returns warned {
    if to_give(later, warned, today, second) returns listed {
      any warning in listed { warning.cover == now and warning.status is :new }
    }
  }
}

// An update never uses up news that it hides. A shipment that's shorter than was remembered before
// that update, or than it was at that update, is news when it's next shown.
pub proof fn hidden_news_is_kept(
  earlier: [Cover],
  later: [Cover],
  was: Cover,
  now: Cover,
  today: Day,
  older: Warned,
  first: Scope,
  second: Scope,
) {
  require has_each_order_once(earlier), earlier.has(was), later.has(now)
  require was.order.name == now.order.name and was.order.variety == now.order.variety
  require was.order.ships == now.order.ships
  require not first.shows(now.order.variety), second.shows(now.order.variety)
  claim if to_remember(earlier, older, first) returns warned {
    if to_give(later, warned, today, second) returns listed {
      (now.short > (short_before(older, now) else 0) or now.short > was.short)
        == any warning in listed { warning.cover == now and warning.status is not :known }
    }
  }
}
