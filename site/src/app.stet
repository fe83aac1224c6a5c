// The page's frame.
import site
import ./views/bill_table { BillTable }

const config = site.Config { base: "./" }

view Page() {
  <main class="flow">
    <h1>"Pay Now or Wait"</h1>
    <BillTable/>
  </main>
}
