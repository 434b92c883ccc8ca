import ./scale { Scale }

// Rules its parent with a line for each round number of days.
pub view Gridlines(scale: Scale) {
  live levels = scale.gridlines()

  <div aria-hidden="true">
    for days in @levels {
      <div class="gridline" style.bottom="{scale.percent_up(days)}%">
        <span>"{days}"</span>
        if days == @levels.last() { <small>"days"</small> }
      </div>
    }
  </div>
}
