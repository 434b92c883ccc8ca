import widgets/tooltips
import ./comparison { Comparison }
import ./desk { Desk }
import ./story { Story }

view Page() {
  <main>
    <Story/>
    <Desk/>
    <Comparison/>
  </main>
  <tooltips.Tooltips delay={0s}/>
}
