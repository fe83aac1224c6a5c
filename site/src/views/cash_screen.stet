// What the forecast is made from.
import ./customers { Customers }
import ./data_panel { DataPanel }
import ./payrolls { Payrolls }

pub view CashScreen() {
  <div class="cash-columns">
    <div class="cash-side"><Payrolls/><DataPanel/></div>
    <Customers/>
  </div>
}
