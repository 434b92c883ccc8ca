import ./desk { Desk }
import ./story { Story }

view Page() {
  <main>
    <Story/>
    <Desk/>
  </main>
}
