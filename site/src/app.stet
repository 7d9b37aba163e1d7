import widgets/tooltips { Tooltips }
import ./hoop { Hoop }
import ./marks { JumpKey }
import ./timeline { Timeline }
import ./transport { Transport }

view Page() {
  <div class="app">
    <header class="bar"><h1>"Topstitch"</h1></header>
    <main class="table"><Hoop/></main>
    <section class="deck" aria-label="Timeline">
      <div class="deck-bar"><Transport/><JumpKey/></div>
      <Timeline/>
    </section>
    <Tooltips/>
  </div>
}
