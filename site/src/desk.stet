// Where the reader runs the office.
import icons { Icon }
import widgets/tabs
import ./calendar { Month, date_in_words }
import ./checklist { Checklist }
import ./game
import ./history { History }
import ./lens { Lens, Side }
import ./measures { Measure }
import ./office { Office, Order }
import ./pile_chart { Ledger, PileChart, PromiseKey }
import ./promise_panel { PromisePanel }
import ./readout { Readout }
import ./scale { Scale }
import ./verdict_card { VerdictCard }

pub view Desk() {
  <section id="office" class="chapter">
    <header class="prose">
      <h2>"Now it’s your office"</h2>
      <p>
        "It’s the eve of the same surge. You can’t hire, and you can’t turn anyone away. "
        "Each month you decide one thing: who goes first."
      </p>
    </header>
    <Workspace/>
    <History/>
  </section>
}

view Workspace() {
  <div class="desk">
    <Controls/>
    <Dashboard office={game.office} scale={game.scale} month={game.desk_month}/>
    <div class="latest" role="status">
      if game.reports.last() is some(report) { <VerdictCard key={report.month} report={report}/> }
    </div>
    <div class="goals"><Checklist reports={game.reports}/></div>
    <div class="kept"><PromisePanel office={game.office} month={game.desk_month}/></div>
  </div>
}

view Controls() {
  <div class="controls">
    <h3>
      if game.tenure.next_month() is some(month) {
        "Who goes first in {month.label}?"
      } else {
        "Your year is over"
      }
    </h3>
    <div class="orders">
      for order in Order.all { <OrderButton order={order}/> }
    </div>
    <div class="tools">
      <DeskButton
        class="ghost small"
        is_available={game.tenure.has_begun() and not game.tenure.is_over()}
        on.press={game.carry_on()}
      >
        <Icon name={icons.fast_forward}/>"Same to year’s end"
      </DeskButton>
      <DeskButton class="ghost small" is_available={game.tenure.can_undo()} on.press={game.undo()}>
        <Icon name={icons.undo_2}/>"Undo"
      </DeskButton>
      <DeskButton
        class="ghost small"
        is_available={game.tenure.has_begun()}
        on.press={game.start_over()}
      >
        <Icon name={icons.rotate_ccw}/>"Start over"
      </DeskButton>
    </div>
  </div>
}

view OrderButton(order: Order) {
  <DeskButton
    class="order"
    class.latest-order={game.tenure.orders.last() == order}
    aria-label={order.label}
    aria-describedby="about-{order.name}"
    is_available={not game.tenure.is_over()}
    on.press={game.run_a_month(order)}
  >
    <b>{order.label}</b>
    <small id="about-{order.name}">{pitch(order)}</small>
    <Icon name={icons.play}/>
  </DeskButton>
}

// A press can make its own button unavailable, and one that's `disabled` would lose the focus.
view DeskButton(is_available: Bool, on.press, children: view(), ...button) {
  <button aria-disabled={not is_available} on.click={if is_available { on.press() }} ...>
    children()
  </button>
}

table pitch(order: Order) -> Str {
  :oldest  => "First come, first served."
  :newest  => "Take from the top of the pile."
  :easiest => "Quick cases now, tangled ones later."
}

view Dashboard(office: Office, scale: Scale, month: Month) {
  var measure = Measure.headline
  var side = Side.left_out

  live lens = Lens { measure: @measure, month, side: @side }

  fn follow(chosen: Month) {
    game.follow(chosen)
    @measure = :eventual
  }

  <figure class="dashboard sheet">
    <tabs.Tabs
      id="measures"
      class="measures"
      aria-label="Measures"
      items={Measure.all}
      selected={@measure}
      on.select={@measure = value}
    >
      view label(tab) {
        <Readout measure={tab} office={office} month={month}/>
      }
    </tabs.Tabs>
    <tabs.Panel id="measures" class="panel">
      <div class="dateline">
        <p class="kicker today">{date_in_words(office.today)}</p>
        <Ledger office={office}/>
      </div>
      <PileChart kind={:desk(@lens, game.promise)} office={office} scale={scale}/>
      <PromiseKey promise={game.promise}/>
      <div class="choices">
        <SidePicker side={edit @side} lens={@lens} office={office}/>
        <label class="follow">
          "Follow applicants from"
          <select value={month} on.change={follow(value)}>
            for choice in Month.all { <option value={choice.name}>{choice.label}</option> }
          </select>
        </label>
      </div>
    </tabs.Panel>
  </figure>
}

view SidePicker(edit side: Side, lens: Lens, office: Office) {
  <div class="sides" role="radiogroup" aria-label="Whom to highlight">
    for choice in Side.all {
      <label>
        <input
          type="radio"
          name="side"
          value={choice.name}
          checked={@side == choice}
          on.change={@side = choice}
        />
        <span>
          <b class="side" class.chosen={@side == choice}>"{choice.label}:"</b>
          " {Lens { ..lens, side: choice }.describe(office)}"
        </span>
      </label>
    }
  </div>
}
