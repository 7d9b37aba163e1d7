// Small parts that several panels use.
import icons { Icon }
import ./rules/thread { Thread }

pub view IconButton(icon: icons.Drawing, label: Str, ...button) {
  <button type="button" class="ghost icon" aria-label={label} data-tip={label} ...>
    <Icon name={icon}/>
  </button>
}

pub view Spool(thread: Thread) {
  <span class="spool" style.background-color={thread.color}></span>
}

pub view ThreadRack(thread: Thread, on.pick: Thread) {
  <div class="rack" role="group" aria-label="Thread">
    for choice in Thread.all {
      <button
        class="plain"
        aria-label={choice.label}
        data-tip={choice.label}
        aria-pressed={choice == thread}
        on.click={on.pick(choice)}
      >
        <Spool thread={choice}/>
      </button>
    }
  </div>
}
