// Where a trainee plays a week: how the last one went, what they have, and the next order.
import icons { Icon }
import widgets/dialog
import ../../share/ledger
import ../../share/ledger { Week }
import ../../share/overflow { Overflow }
import ../../share/plan { Brief, Quantity, Supply }
import ../../share/progress { Progress }
import ../../share/run { Turn }
import ./ledger_table { Ledger }
import ./parts { FieldLog, points_text, report_text, Stat, Terms }
import ./run_charts { RunChart }

// `turn` is the one that was on the screen when the order was typed.
pub data Order { turn: Turn, quantity: Quantity }

pub view Desk(brief: Brief, progress: Progress, reports: [Text], is_paused: Bool, on.order: Order) {
  live current = progress.current()
  live week = progress.turn.week

  <LastWeek brief={brief} week={@current.weeks.last()} points={@current.score.points}/>
  <div class="desk">
    <div class="card order">
      <h2>
        if progress.turn.stage is :replay {
          <Icon name={icons.rewind}/> "Replaying week"
        } else {
          "Week"
        }
        " {@week} of {progress.week_count}"
      </h2>
      <FieldReport text={reports.get(@week - 1) else ""}/>
      <OrderForm
        key={progress.turn}
        brief={brief}
        progress={progress}
        is_paused={is_paused}
        on.order={await on.order(value)}
      />
    </div>
    <Store brief={brief} stock={ledger.stock_after(brief.depot, @current.weeks)}/>
    <Road brief={brief} weeks={@current.weeks} week_count={progress.week_count}/>
  </div>
  <section>
    <h2>"The story so far"</h2>
    <RunChart brief={brief} progress={progress}/>
    <Ledger progress={progress}/>
  </section>
  <FieldLog reports={reports}/>
  <details>
    <summary>"Briefing"</summary>
    <div class="stack">
      <p class="passage">{brief.story}</p>
      <Terms brief={brief} week_count={progress.week_count}/>
    </div>
  </details>
}

view LastWeek(brief: Brief, week: Week?, points: Int) {
  <div class="outcome" role="status">
    <p class="eyebrow">
      if week is some(last) {
        "How week {last.number} went, in {brief.supply.units}"
      } else {
        "No weeks played yet"
      }
    </p>
    <dl class="stats">
      <Stat label="Arrived" value={figure(week?.arrived)}/>
      <Stat
        label="Lost, no room"
        value={figure(week?.lost)}
        class.is-lost={(week?.lost else 0) > 0}
      />
      <Stat label="Needed" value={figure(week?.demand)}/>
      <Stat label="Used" value={figure(week?.used)}/>
      <Stat
        label="Ran short"
        value={figure(week?.short)}
        class.is-short={(week?.short else 0) > 0}
      />
      <Stat label="Your points" value={points.with_commas()}/>
    </dl>
  </div>
}

fn figure(quantity: Quantity?) -> Text { quantity?.with_commas() else "–" }

view FieldReport(text: Str) {
  <div class="report">
    <p class="eyebrow"><Icon name={icons.radio_tower}/>"Field report"</p>
    <p class="passage">{report_text(text)}</p>
  </div>
}

view OrderForm(brief: Brief, progress: Progress, is_paused: Bool, on.order: Order) {
  fn place(quantity: Quantity) {
    // The run may move on while they're asked, so the turn is taken first.
    order = Order { turn: progress.turn, quantity }
    if Overflow.of(brief, progress, quantity) is some(overflow)
        and not await is_wanted_anyway(brief.supply, quantity, overflow) {
      Window.focus("quantity")
      return
    }

    await on.order(order)
  }

  week = progress.turn.week
  arrival = week + brief.depot.delay
  is_too_late = arrival > progress.week_count

  // allow(unchecked-edit): the 0 is only a suggestion, and an order never replaces another.
  <form on.submit={await place(form)}>
    <label for="quantity">"Order, in {brief.supply.units}"</label>
    <div class="order-row">
      <div>
        <input
          id="quantity"
          name="quantity"
          inputmode="numeric"
          autocomplete="off"
          value={if is_too_late { "0" } else { "" }}
          disabled={is_paused}
          required
          autofocus
        />
      </div>
      <button class="primary large" disabled={is_paused}>"Order and play week {week}"</button>
    </div>
    <p class="muted hint">
      if is_too_late {
        "This order would arrive after the last week, so it makes no difference."
      } else {
        "This order arrives at the start of week {arrival}."
        if progress.first.weeks.get(week - 1) is some(first_time)
            and progress.first.weeks.get(arrival - 1) is some(ahead) {
          " That week needed {ahead.demand.with_commas()}, and last time you ordered {first_time.ordered.with_commas()}."
        }
      }
    </p>
  </form>
}

fn is_wanted_anyway(supply: Supply, quantity: Quantity, overflow: Overflow) -> Bool {
  (lost, cost) = (supply.amount(overflow.lost), points_text(overflow.points))
  loss = if overflow.is_exact {
    "{lost} would be lost for lack of room, which costs {cost}."
  } else {
    "at least {lost} would be lost for lack of room, which costs at least {cost}. It may be more, depending on what the wards use before then."
  }

  // A destructive question starts with the focus on declining, so a second Enter orders nothing.
  await dialog.confirm(
    "Order {supply.amount(quantity)}?",
    detail: "This order arrives in week {overflow.week}, and {loss}",
    accept: "Order anyway",
    decline: "Change the order",
    is_destructive: true,
  )
}

const shelf_places = 40

view Store(brief: Brief, stock: Int) {
  // This rounds up, so that the shelves only look empty when they are.
  filled = (stock * shelf_places).ceil_div(brief.depot.storage_limit)

  <div class="card store">
    <h2><Icon name={icons.warehouse}/>"In the store"</h2>
    <p>
      <b class="stock" class.danger={stock == 0}>{stock.with_commas()}</b>
      " of {brief.supply.amount(brief.depot.storage_limit)}"
    </p>
    <div class="shelves" aria-hidden="true">
      for place in 0..shelf_places { <span class.filled={place < filled}></span> }
    </div>
  </div>
}

view Road(brief: Brief, weeks: [Week], week_count: Int) {
  deliveries =
    ledger.on_the_road(brief.depot, weeks).filter(delivery => delivery.week <= week_count)

  <div class="card road">
    <h2><Icon name={icons.truck}/>"On the way"</h2>
    if deliveries.is_empty() { <p class="muted">"No deliveries are due."</p> }
    <ul class="list">
      for delivery in deliveries {
        <li>
          <span>
            if delivery.week == weeks.size + 1 { "This week" } else { "Week {delivery.week}" }
          </span>
          <b class="end">{brief.supply.amount(delivery.quantity)}</b>
        </li>
      }
    </ul>
  </div>
}
