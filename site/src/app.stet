import widgets/toasts { ToastList }
import widgets/tooltips { Tooltips }
import ./bar { Bar }
import ./clip_list { ClipList }
import ./hoop { Hoop }
import ./inspector { Inspector, MaxLengthField }
import ./marks { JumpKey }
import ./proposal { ProposalCard }
import ./selection
import ./timeline { Timeline }
import ./transport { Transport }

view Page() {
  <div class="app">
    <Bar/>
    <section class="tools" aria-label="Tools">
      if selection.clip is some(clip) { <Inspector key={clip.id} clip={clip}/> }
      <footer><MaxLengthField/></footer>
    </section>
    <main class="table"><Hoop/></main>
    <section class="order" aria-label="Order">
      <ProposalCard/>
      <ClipList/>
    </section>
    <section class="deck" aria-label="Timeline">
      <div class="deck-bar"><Transport/><JumpKey/></div>
      <Timeline/>
    </section>
    <Tooltips/>
    <ToastList/>
  </div>
}
