// Small parts that several panels use.
import icons { Icon }
import ./rules/thread { Thread }

pub view IconButton(icon: icons.Drawing, label: Str, ...button) {
  <button type="button" class="ghost icon" aria-label={label} data-tip={label} ...>
    <Icon name={icon}/>
  </button>
}

pub view Spool(thread: Thread) {
  <span class="spool" style.background-color={thread.color}></span>
}

// Writes a length in tenths of a millimeter, such as "12.5 mm".
pub fn length_text(tenths: F64) -> Text { "{(tenths / 10.0).to_fixed(1)} mm" }
