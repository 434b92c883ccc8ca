import widgets/toasts
import widgets/tooltips
import ./comparison { Comparison }
import ./desk { Desk }
import ./portal { Portal }
import ./story { Story }

view Page() {
  <main>
    <Story/>
    <Desk/>
    <Comparison/>
    <Portal/>
  </main>
  <toasts.ToastList/>
  <tooltips.Tooltips delay={0s}/>
}
