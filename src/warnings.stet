// Decides which orders to warn about, and which warnings are news.
import ./allocation { Cover }
import ./calendar { Day }
import ./records { OrderKey }

// A short order stays listed this long after its date. If it did ship, its harvests haven't been
// entered, and later orders are counting on stems that are gone.
const days_listed_after_shipping = 7

// How short each threatened order was at the last update.
pub type Warned = Map<OrderKey, Size>

pub type Status = new | worse | known

pub data Warning { cover: Cover, status: Status }

fn key_of(cover: Cover) -> OrderKey {
  OrderKey { name: cover.order.name, variety: cover.order.variety }
}

pub fn to_give(covers: [Cover], warned: Warned, today: Day) -> List<Warning> {
  // Every short order is listed, unless its date has passed and it was reported before.
  claim every cover in covers {
    if cover.short > 0 and (cover.order.ships >= today or not warned.has(key_of(cover))) {
      any warning in result { warning.cover == cover }
    }
  }

  // Only short orders are listed, and the new ones are those that weren't short last time.
  claim every warning in result {
    warning.cover.short > 0 and (warning.status is :new) == not warned.has(key_of(warning.cover))
  }

  var listed = List<Warning>()
  for cover in covers {
    if cover.short == 0 { continue }
    status: Status = match warned.get(key_of(cover)) {
      none => :new
      some(was) => if cover.short > was { :worse } else { :known }
    }

    if status is :known and today - cover.order.ships > days_listed_after_shipping { continue }
    listed.push(Warning { cover, status })
  }

  listed
}

// An order that has recovered is forgotten, so it's news if it falls short again.
pub fn to_remember(covers: [Cover]) -> Warned {
  Map.of(covers.filter(cover => cover.short > 0), cover => (key_of(cover), cover.short))
}
