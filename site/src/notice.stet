// The pieces that tell someone where they stand.
import icons { Icon }

// Its children are what they can do about it.
pub view Notice(icon: icons.Drawing, title: Str, text: Str, children: view()) {
  <div class="card notice">
    <span class="emblem"><Icon name={icon}/></span>
    <hgroup><h2>{title}</h2><p>{text}</p></hgroup>
    children()
  </div>
}

pub view ChecklistItem(text: Str, is_done: Bool, children: view()) {
  <li class.done={is_done}>
    <Icon name={if is_done { icons.circle_check } else { icons.circle_dashed }}/>
    <div>
      <span class="sr-only">
        if is_done { "Done:" } else { "To do:" }
      </span>
      <p>{text}</p>
      children()
    </div>
  </li>
}
