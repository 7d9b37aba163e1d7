import widgets/toasts { ToastList }
import widgets/tooltips { Tooltips }
import ./bar { Bar }
import ./hoop { Hoop }
import ./marks { JumpKey }
import ./timeline { Timeline }
import ./transport { Transport }

view Page() {
  <div class="app">
    <Bar/>
    <main class="table"><Hoop/></main>
    <section class="deck" aria-label="Timeline">
      <div class="deck-bar"><Transport/><JumpKey/></div>
      <Timeline/>
    </section>
    <Tooltips/>
    <ToastList/>
  </div>
}
