// The dialog that the almanac and the rules are both shown in.
import icons { Icon }
import widgets/dialog

pub view Leaflet(title: Str, on.close, children: view()) {
  <dialog.Dialog class="leaflet" aria-label={title} on.close={on.close()}>
    <header>
      <h2>{title}</h2>
      <button class="ghost icon" aria-label="Close" on.click={on.close()}>
        <Icon name={icons.x}/>
      </button>
    </header>
    <div>children()</div>
  </dialog.Dialog>
}
