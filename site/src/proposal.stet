// What the order costs a customer, and the offer of a better one.
import icons { Icon }
import ./hoop { EdgeWarning }
import ./rules/clip { thread_changes }
import ./rules/sewing { Sewing }
import ./studio
import ./words { length_text }

pub view ProposalCard() {
  live changes = thread_changes(studio.design.clips)
  live threads = studio.design.threads().size
  live own = if studio.is_previewing { some(Sewing.of(studio.own)) } else { none }

  <div class="proposal" class.previewing={studio.is_previewing}>
    <dl>
      <Figure
        label="Thread changes"
        now={@changes}
        before={if studio.is_previewing { thread_changes(studio.own.clips) } else { none }}
      />
      <Figure label="Jumps to snip" now={studio.sewing.loose_jumps()} before={@own?.loose_jumps()}/>
      if studio.design.trim_over is not none {
        <Figure label="Trims" now={studio.sewing.trims()} before={@own?.trims()}/>
      }
    </dl>
    if @own is some(own) {
      <p class="note lengths">
        if studio.design.trim_over is none { "Jumps" } else { "Jumps and trims" }
        " in all: {length_text(own.jump_length())} → {length_text(studio.sewing.jump_length())}"
      </p>
      <p class="note">
        "The same shapes lie on top. Sew it to check, or edit it to make it yours."
      </p>
      <div class="row">
        <button class="primary" autofocus on.click={studio.accept_proposal()}>
          "Use this order"
        </button>
        <button on.click={studio.dismiss_proposal()}>"Keep mine"</button>
      </div>
    } else if @threads > 0 {
      <Offers changes={@changes} threads={@threads}/>
    }
    <EdgeWarning/>
  </div>
}

view Offers(changes: Int, threads: Int) {
  if studio.proposal is some(proposal) {
    <button class="primary" on.click={studio.preview_regrouped()}>
      <Icon name={icons.wand_sparkles}/>
      "Regroup to {thread_changes(proposal.design.clips).with_noun("change")}"
    </button>
  } else if changes >= threads {
    <p class="note muted">
      "No order with fewer changes was found that keeps the same shapes on top."
    </p>
  } else {
    <p class="note muted">"Each thread goes on the machine just once."</p>
  }
  <button on.click={studio.preview_shortened()}><Icon name={icons.route}/>"Shorten jumps"</button>
  <p class="note muted" role="status">
    if studio.is_shortest_found { "Found nothing better for the jumps." }
  </p>
}

view Figure(label: Str, now: Int, before: Int?) {
  <div>
    <dt>{label}</dt>
    <dd class="number">
      if before is some(count) { <span class="muted">"{count} → "</span> }
      "{now}"
    </dd>
  </div>
}
