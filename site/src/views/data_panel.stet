import browser
import icons { Icon }
import uploads
import ../replacing
import ../rules/backup { write_backup }
import ../rules/days { date_of }
import ../state

pub view DataPanel() {
  fn download() {
    Files.download(File([write_backup(state.books)], "pay-now-or-wait-{date_of(state.today)}.json"))
  }

  <section class="panel">
    <header>
      <hgroup>
        <h2>"Your data"</h2><p>"It's kept in this browser, and is never sent anywhere."</p>
      </hgroup>
    </header>
    <div class="row">
      <button class="small" on.click={download()}><Icon name={icons.download}/>"Back up"</button>
      <uploads.FileButton
        class="small"
        accept=".json"
        multiple={false}
        on.files={for file in value { replacing.restore(file) }}
      >
        <Icon name={icons.upload}/>"Restore"
      </uploads.FileButton>
      <button class="small ghost" on.click={replacing.start_afresh()}>"Start over"</button>
      <button class="small ghost" on.click={replacing.load_sample()}>"Load the sample"</button>
    </div>
  </section>
}
