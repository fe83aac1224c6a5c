// What the forecast is made from.
import ./customers { Customers }
import ./data_panel { DataPanel }
import ./payrolls { Payrolls }

pub view CashScreen() {
  <div class="cash-columns">
    <Payrolls/>
    <div class="tall"><Customers/></div>
    <DataPanel/>
  </div>
}
