// The page's frame.
import site
import ./views/bill_table { BillTable }
import ./views/overview { Overview }

const config = site.Config { base: "./" }

view Page() {
  <main class="flow">
    <h1>"Pay Now or Wait"</h1>
    <Overview/>
    <BillTable/>
  </main>
}
