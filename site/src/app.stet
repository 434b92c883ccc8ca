import widgets/toasts
import widgets/tooltips
import ./comparison { Comparison }
import ./desk { Desk }
import ./portal { Portal }
import ./small_print { SmallPrint }
import ./story { Story }

view Page() {
  <main>
    <Story/>
    <Desk/>
    <Comparison/>
    <Portal/>
    <SmallPrint/>
  </main>
  <toasts.ToastList/>
  <tooltips.Tooltips delay={0s} popup_class="tip"/>
}
