// What the forecast is made from.
import ./customers { Customers }
import ./payrolls { Payrolls }

pub view CashScreen() {
  <div class="cash-columns">
    <Payrolls/>
    <Customers/>
  </div>
}
