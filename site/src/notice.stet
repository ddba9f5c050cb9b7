import icons { Icon }

// A card that tells someone where they stand. Its children are what they can do about it.
pub view Notice(icon: icons.Drawing, title: Str, text: Str, children: view()) {
  <div class="card notice">
    <span class="emblem"><Icon name={icon}/></span>
    <hgroup><h2>{title}</h2><p>{text}</p></hgroup>
    children()
  </div>
}
