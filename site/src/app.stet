import widgets/toasts { ToastList }
import widgets/tooltips { Tooltips }
import ./bar { Bar }
import ./clip_list { ClipList }
import ./hoop { Hoop }
import ./keys
import ./marks { JumpKey }
import ./proposal { ProposalCard }
import ./timeline { PinKey, Timeline }
import ./toolbox { Toolbox }
import ./transport { Transport }

view Page() {
  <div class="app" on.keydown={keys.press(event)}>
    <Bar/>
    <Toolbox/>
    <main class="table"><Hoop/></main>
    <section class="order" aria-label="Order">
      <ProposalCard/>
      <ClipList/>
    </section>
    <section class="deck" aria-label="Timeline">
      <div class="deck-bar"><Transport/><JumpKey><PinKey/></JumpKey></div>
      <Timeline/>
    </section>
    <Tooltips/>
    <ToastList/>
  </div>
}
