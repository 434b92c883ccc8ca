import browser
import page
import widgets/floating
import ./calendar { Month, months_in_year }
import ./gridlines { Gridlines }
import ./measures { Measure }
import ./office { Office }
import ./report { Report }
import ./scale { Scale, scale_for }
import ./series { Point, path_through, series, tip_for }
import ./verdict_card { Stamp }

pub view TrendChart(reports: List<Report>, office: Office) {
  // The tooltips don't answer a finger, so the chart shows a tapped month's tip itself.
  var tapped: Month? = none

  live lines = Measure.all.map(measure => (measure, series(reports, measure, office)))
  live levels = @lines.flat_map(((_, points)) => points.filter_map(point => point.reading.level()))
  live scale = scale_for(months_in_year, @levels.max() else 0)
  live tips = reports.map(report => tip_for(report, office))

  fn tap(event: PointerEvent) {
    if not (event.touch or event.pen) { return }
    column = (event.x / event.width * @scale.columns).floor().to_int() else return
    @tapped = reports.get(column)?.month
  }

  // Otherwise the tip would come back when the month was run again.
  task forget_an_undone_month {
    run while @tapped is some(month) and Int(month) >= reports.size

    @tapped = none
  }

  <figure class="trend">
    <Legend reports={reports}/>
    <div
      class="plot"
      role="img"
      aria-label="The three measures by month. The table below has the figures."
      on.pointerup={tap(event)}
      on.pointerenter={if not (event.touch or event.pen) { @tapped = none }}
    >
      <div class="calendar">
        for month in Month.all {
          <MonthColumn month={month} report={reports.get(Int(month))}/>
        }
      </div>
      <Gridlines scale={@scale}/>
      for (measure, points) in @lines key measure {
        <Line measure={measure} points={points} tips={@tips} scale={@scale}/>
      }
    </div>
    if @tapped is some(month) and @tips.get(Int(month)) is some(tip) {
      <TappedTip key={month} month={month} tip={tip} on.dismiss={@tapped = none}/>
    }
  </figure>
}

view TappedTip(month: Month, tip: Text, on.dismiss) {
  live column = "#trend-{month.name}"

  fn listen() {
    // A drag that scrolls has no pointerup, so it isn't taken for a tap.
    document.on_pointerup(event => {
      if event.target?.as<Element>()?.closest(".trend .plot") is none { on.dismiss() }
    })

    // A panel stays inside the window, so it would be left behind when the chart scrolled away.
    document.on_scroll(_ => {
      box = page.rect(@column) else panic("every month has a column")
      if box.y + box.height < 0.0 or box.y > F64(Window.size().1) { on.dismiss() }
    })
  }

  <floating.Panel
    id="tapped-tip"
    anchor={:element(@column)}
    placement={floating.Placement { side: :top, align: :center }}
    popup_class="tip tapped"
  >
    <span role="tooltip" on.mount={listen()}>{tip}</span>
  </floating.Panel>
}

view Legend(reports: List<Report>) {
  <figcaption>
    <span class="measure-headline"><i class="dot"></i>"The headline"</span>
    <span class="measure-open_age"><i class="dot"></i>"Age of open cases"</span>
    <span class="measure-eventual">
      <i class="dot"></i>"Eventual wait of that month’s applicants"
    </span>
    <span class="measure-eventual">
      <i class="dot floor"></i>"At least this, as some still wait"
    </span>
    if reports.first_where(report => report.verdict == :misleading) is some(report) {
      <span><i class="swatch flagged"></i><Stamp report={report}/></span>
    }
  </figcaption>
}

view MonthColumn(month: Month, report: Report?) {
  <div id="trend-{month.name}" class="month" class.flagged={report?.verdict == :misleading}>
    <p><b>{month.short_label()}</b>" "<small>{report?.order.name else ""}</small></p>
  </div>
}

view Line(measure: Measure, points: List<Point>, tips: List<Text>, scale: Scale) {
  <div class="line measure-{measure.name}">
    <svg
      viewBox="-0.5 {-scale.days} {scale.columns} {scale.days}"
      preserveAspectRatio="none"
      aria-hidden="true"
    >
      <path d={path_through(points)}/>
    </svg>
    for point in points {
      days = point.reading.level() else continue
      <i
        class="dot"
        class.floor={point.reading is :at_least(_)}
        style.left="{scale.percent_to_middle(Int(point.month))}%"
        style.bottom="{scale.percent_up(days)}%"
        data-tip={tips[Int(point.month)]}
      ></i>
    }
  </div>
}
