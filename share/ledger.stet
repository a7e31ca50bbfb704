// What happens to the stock, week by week. Stock is never saved. It's always worked out here, from
// the orders and the demand.
import fields
import ./plan { Depot, Quantity }

// One week's line in the ledger. `arrived` counts the whole delivery, including what was `lost`.
pub data Week {
  key number: Int,
  opening: Quantity,
  ordered: Quantity,
  arrived: Quantity,
  lost: Quantity,
  demand: Quantity,
  used: Quantity,
  short: Quantity,
  closing: Quantity,
}

pub Week is fields.Fields

// What the wards could draw on, once the delivery was in.
pub fn Week.on_hand(self) -> Int { @used + @closing }

// An order that's on the road.
pub data Delivery { key week: Int, quantity: Quantity }

// What the brief asks of every week.
pub spec fn Week.is_sound(self, storage_limit: Int) -> Bool {
  shelved = @opening + @arrived - @lost

  // Stock stays between zero and the limit, and nothing appears or vanishes.
  0 <= @closing <= shelved <= storage_limit
    and @closing == shelved - @used
    // Only part of a delivery is ever lost, and only when the store is full.
    and @lost <= @arrived
    and (@lost == 0 or shelved == storage_limit)
    // The wards only go short when the store is empty.
    and @used + @short == @demand
    and (@short == 0 or @closing == 0)
}

// Whether these are the weeks that come of these orders. That leaves no figure open, so only one
// list of weeks passes.
pub spec fn is_ledger(weeks: [Week], depot: Depot, demand: [Quantity], orders: [Quantity]) -> Bool {
  weeks.size == orders.size and weeks.size <= demand.size and every i, week in weeks {
    week.is_sound(depot.storage_limit)
      and week.number == i + 1
      and week.ordered == orders[i]
      and week.demand == demand[i]
      and week.arrived == (if i < depot.delay { 0 } else { orders[i - depot.delay] })
      and week.opening == (if i == 0 { depot.opening_stock } else { weeks[i - 1].closing })
  }
}

// Plays one week for each order.
pub fn play(depot: Depot, demand: [Quantity], orders: [Quantity]) -> List<Week> {
  require orders.size <= demand.size
  claim is_ledger(result, depot, demand, orders)

  var weeks = List<Week>()
  for i, ordered in orders {
    opening = stock_after(depot, weeks)
    arrived: Quantity = if i >= depot.delay { orders[i - depot.delay] } else { 0 }
    shelved = min(opening + arrived, depot.storage_limit)
    used = min(shelved, demand[i])
    weeks.push(Week {
      number: i + 1,
      opening,
      ordered,
      arrived,
      lost: opening + arrived - shelved,
      demand: demand[i],
      used,
      short: demand[i] - used,
      closing: shelved - used,
    })
  }

  weeks
}

pub fn stock_after(depot: Depot, weeks: [Week]) -> Quantity {
  weeks.last()?.closing else depot.opening_stock
}

// The orders from these weeks that haven't arrived yet, soonest first.
pub fn on_the_road(depot: Depot, weeks: [Week]) -> List<Delivery> {
  claim every delivery in result {
    delivery.week > weeks.size and delivery.quantity > 0 and any week in weeks {
      delivery.week == week.number + depot.delay and delivery.quantity == week.ordered
    }
  }

  claim every week in weeks {
    if week.ordered > 0 and week.number + depot.delay > weeks.size {
      any delivery in result {
        delivery.week == week.number + depot.delay and delivery.quantity == week.ordered
      }
    }
  }

  weeks
    .map(week => Delivery { week: week.number + depot.delay, quantity: week.ordered })
    .filter(delivery => delivery.week > weeks.size and delivery.quantity > 0)
}
