// Decides which shipments to warn about, and which warnings are news.
import ./allocation { Cover }
import ./calendar { Day }
import ./scope { Scope }
import ./shipment { Shipment }

// A short shipment stays listed this long after its date. If it did ship, its harvests haven't been
// entered, and later shipments are counting on stems that are gone.
const days_listed_after_shipping = 7

// How short each threatened shipment was at the last update that showed it, or at its best since.
pub type Warned = Map<Shipment, Size>

pub type Status = new | worse | known

pub data Warning { cover: Cover, status: Status }

pub spec fn has_each_shipment_once(covers: [Cover]) -> Bool {
  covers.all_distinct(cover => cover.shipment)
}

spec fn is_due(cover: Cover, warned: Warned, today: Day) -> Bool {
  cover.short > 0
    and (today <= cover.shipment.ships + 7 or cover.short > (warned.get(cover.shipment) else 0))
}

pub fn to_give(covers: [Cover], warned: Warned, today: Day, scope: Scope) -> List<Warning> {
  // Every short shipment in scope is listed, unless its date has passed and it was reported before.
  claim every cover in covers {
    if scope.shows(cover.shipment.variety)
        and cover.short > 0
        and (cover.shipment.ships >= today or not warned.has(cover.shipment)) {
      any warning in result { warning.cover == cover }
    }
  }

  // Only short shipments are listed, and the new ones are those that weren't short last time.
  claim every warning in result {
    warning.cover.short > 0 and (warning.status is :new) == not warned.has(warning.cover.shipment)
  }

  // A shipment is worse just when it's short by more than it was.
  claim every warning in result {
    (warning.status is :worse)
      == (warned.get(warning.cover.shipment) is some(was) and warning.cover.short > was)
  }

  // Each is listed once, until a week after its date, and after that only if it's news.
  claim result.map(warning => warning.cover)
    == covers.filter(cover => scope.shows(cover.shipment.variety) and is_due(cover, warned, today))

  var listed = List<Warning>()
  for cover in covers {
    if cover.short == 0 or not scope.shows(cover.shipment.variety) { continue }
    status: Status = match warned.get(cover.shipment) {
      none => :new
      some(was) => if cover.short > was { :worse } else { :known }
    }

    if status is :known and today - cover.shipment.ships > days_listed_after_shipping { continue }
    listed.push(Warning { cover, status })
  }

  listed
}

// How much of a shipment's shortfall the grower has been told of, once this scope has been shown.
spec fn short_told(cover: Cover, warned: Warned, scope: Scope) -> Int {
  if scope.shows(cover.shipment.variety) { return cover.short }
  min(cover.short, warned.get(cover.shipment) else 0)
}

// A shipment that has recovered is forgotten, so it's news if it falls short again. Ground that a
// hidden shipment has lost isn't remembered, so it's still news when its variety is shown.
pub fn to_remember(covers: [Cover], warned: Warned, scope: Scope) -> Warned {
  proved require has_each_shipment_once(covers)

  // It keeps the shipments that are known to be short, by how much each is, and nothing else.
  claim every cover in covers {
    if short_told(cover, warned, scope) > 0 { result.get(cover.shipment) is not none }
  }

  claim every shipment, short in result {
    short > 0 and any cover in covers {
      shipment == cover.shipment and short_told(cover, warned, scope) == short
    }
  }

  var told: Warned = Map()
  for cover in covers {
    if cover.short == 0 { continue }
    shipment = cover.shipment
    if scope.shows(shipment.variety) {
      told[shipment] = cover.short
    } else if warned.get(shipment) is some(was) and was > 0 {
      told[shipment] = min(was, cover.short)
    }
  }

  told
}

// From one update that shows a shipment to the next, it's news just when it has lost ground.
pub proof fn lost_ground_is_news(
  earlier: [Cover],
  later: [Cover],
  was: Cover,
  now: Cover,
  today: Day,
  older: Warned,
  first: Scope,
  second: Scope,
) {
  require has_each_shipment_once(earlier), earlier.has(was), later.has(now)
  require was.shipment == now.shipment
  require first.shows(now.shipment.variety), second.shows(now.shipment.variety)
  claim if to_remember(earlier, older, first) returns warned {
    if to_give(later, warned, today, second) returns listed {
      (now.short > was.short)
        == any warning in listed { warning.cover == now and warning.status is not :known }
    }
  }
}

// A short shipment that the last update didn't have on that day is always listed as new.
pub proof fn an_unseen_shipment_is_news(
  earlier: [Cover],
  later: [Cover],
  now: Cover,
  today: Day,
  older: Warned,
  first: Scope,
  second: Scope,
) {
  require has_each_shipment_once(earlier), later.has(now), now.short > 0
  require second.shows(now.shipment.variety)
  require every was in earlier { was.shipment != now.shipment }
  claim if to_remember(earlier, older, first) returns warned {
    if to_give(later, warned, today, second) returns listed {
      any warning in listed { warning.cover == now and warning.status is :new }
    }
  }
}

// An update never uses up news that it hides. A shipment that's shorter than was remembered before
// that update, or than it was at that update, is news when it's next shown.
pub proof fn hidden_news_is_kept(
  earlier: [Cover],
  later: [Cover],
  was: Cover,
  now: Cover,
  today: Day,
  older: Warned,
  first: Scope,
  second: Scope,
) {
  require has_each_shipment_once(earlier), earlier.has(was), later.has(now)
  require was.shipment == now.shipment
  require not first.shows(now.shipment.variety), second.shows(now.shipment.variety)
  claim if to_remember(earlier, older, first) returns warned {
    if to_give(later, warned, today, second) returns listed {
      (now.short > (older.get(now.shipment) else 0) or now.short > was.short)
        == any warning in listed { warning.cover == now and warning.status is not :known }
    }
  }
}
