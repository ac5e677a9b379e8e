// Decides which shipments to warn about, and which warnings are news.
import ./allocation { Cover }
import ./calendar { Day }
import ./scope { Scope }
import ./shipment { Shipment }

// A short shipment stays listed this long after its date. If it did ship, its harvests haven't been
// entered, and later shipments are counting on stems that are gone.
const days_listed_after_shipping = 7

// How short each threatened shipment was at the last update that showed it, or at its best since.
pub type Warned = Map<Shipment, Size>

pub type Status = new | worse | known

pub data Warning { cover: Cover, status: Status }

pub spec fn has_each_shipment_once(covers: [Cover]) -> Bool {
  covers.all_distinct(cover => cover.shipment)
}

spec fn is_due(cover: Cover, warned: Warned, today: Day) -> Bool {
  cover.short > 0
    and (today <= cover.shipment.ships + 7 or cover.short > (warned.get(cover.shipment) else 0))
}

pub fn to_give(covers: [Cover], warned: Warned, today: Day, scope: Scope) -> List<Warning> {
  // Each short shipment that's shown is listed once, until a week after its date, and after that
  // only if it's news. Nothing else is listed.
  claim result.map(warning => warning.cover)
    == covers.filter(cover => scope.shows(cover.shipment.variety) and is_due(cover, warned, today))

  // Only short shipments are listed, and the new ones are those that weren't short last time.
  claim every warning in result {
    warning.cover.short > 0 and (warning.status is :new) == not warned.has(warning.cover.shipment)
  }

  // A shipment is worse just when it's short by more than it was.
  claim every warning in result {
    (warning.status is :worse)
      == (warned.get(warning.cover.shipment) is some(was) and warning.cover.short > was)
  }

  var listed = List<Warning>()
  for cover in covers {
    if cover.short == 0 or not scope.shows(cover.shipment.variety) { continue }
    status: Status = match warned.get(cover.shipment) {
      none => :new
      some(was) => if cover.short > was { :worse } else { :known }
    }

    if status is :known and today - cover.shipment.ships > days_listed_after_shipping { continue }
    listed.push(Warning { cover, status })
  }

  listed
}

// How much of a shipment's shortfall the grower has been told of, once this scope has been shown.
spec fn short_told(cover: Cover, warned: Warned, scope: Scope) -> Int {
  if scope.shows(cover.shipment.variety) { return cover.short }
  min(cover.short, warned.get(cover.shipment) else 0)
}

// A shipment that has recovered is forgotten, so it's news if it falls short again. Ground that a
// hidden shipment has lost isn't remembered, so it's still news when its variety is shown.
pub fn to_remember(covers: [Cover], warned: Warned, scope: Scope) -> Warned {
  proved require has_each_shipment_once(covers)

  // It keeps the shipments that are known to be short, by how much each is, and nothing else.
  claim every cover in covers {
    if short_told(cover, warned, scope) > 0 { result.has(cover.shipment) }
  }

  claim every shipment, short in result {
    short > 0 and any cover in covers {
      shipment == cover.shipment and short_told(cover, warned, scope) == short
    }
  }

  var told: Warned = Map()
  for cover in covers {
    if cover.short == 0 { continue }
    shipment = cover.shipment
    if scope.shows(shipment.variety) {
      told[shipment] = cover.short
    } else if warned.get(shipment) is some(was) and was > 0 {
      told[shipment] = min(was, cover.short)
    }
  }

  told
}

// What an update found and showed. Only the proof below uses this.
pub data Update { covers: List<Cover>, scope: Scope }

spec fn is_news(cover: Cover, listed: [Warning]) -> Bool {
  any warning in listed { warning.cover == cover and warning.status is not :known }
}

// What the second of two updates says of a shipment that it shows. `older` is what was remembered
// before the first.
pub proof fn news_is_never_lost(
  older: Warned,
  first: Update,
  second: Update,
  now: Cover,
  today: Day,
) {
  require has_each_shipment_once(first.covers)
  require second.covers.has(now), second.scope.shows(now.shipment.variety)

  spec warned = to_remember(first.covers, older, first.scope)
  spec listed = to_give(second.covers, warned, today, second.scope)

  // If the first update didn't have the shipment, any shortfall is new.
  claim if now.short > 0 and every was in first.covers { was.shipment != now.shipment } {
    any warning in listed { warning.cover == now and warning.status is :new }
  }

  // If it showed the shipment, that's news just when it has lost ground since.
  claim every was in first.covers {
    if was.shipment == now.shipment and first.scope.shows(now.shipment.variety) {
      is_news(now, listed) == (now.short > was.short)
    }
  }

  // If it hid the shipment, it used up no news, so ground that was lost before it counts too.
  claim every was in first.covers {
    if was.shipment == now.shipment and not first.scope.shows(now.shipment.variety) {
      is_news(now, listed)
        == (now.short > was.short or now.short > (older.get(now.shipment) else 0))
    }
  }
}
