// What the forecast is made from.
import ./payrolls { Payrolls }

pub view CashScreen() {
  <div class="cash-columns">
    <Payrolls/>
  </div>
}
