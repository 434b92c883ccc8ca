import widgets/tooltips
import ./desk { Desk }
import ./story { Story }

view Page() {
  <main>
    <Story/>
    <Desk/>
  </main>
  <tooltips.Tooltips delay={0s}/>
}
