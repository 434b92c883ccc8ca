import ./calendar { Month }
import ./lens { Lens, Measure }
import ./office { Order }
import ./pile_chart { Ledger, PileChart }
import ./readout { Readout }
import ./scale { scale_to_fit }
import ./year { office_on }

view Page() {
  live office = office_on(Month.august.end(), List.filled(6, Order.oldest) + [:newest, :newest])

  <main>
    <h1>"The Wait They Report"</h1>
    <figure class="sheet">
      for measure in Measure.all {
        <Readout measure={measure} office={@office} month={:april}/>
      }
      <Ledger office={@office}/>
      <PileChart
        office={@office}
        scale={scale_to_fit(@office)}
        lens={Lens { measure: :headline, month: :april, side: :counted }}
      />
    </figure>
  </main>
}
