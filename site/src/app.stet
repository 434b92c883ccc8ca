import ./calendar { Month }
import ./office { Order }
import ./pile_chart { Ledger, PileChart }
import ./scale { scale_to_fit }
import ./year { office_on }

view Page() {
  live office = office_on(Month.august.end(), List.filled(6, Order.oldest) + [:newest, :newest])

  <main>
    <h1>"The Wait They Report"</h1>
    <figure class="sheet">
      <Ledger office={@office}/>
      <PileChart office={@office} scale={scale_to_fit(@office)}/>
    </figure>
  </main>
}
