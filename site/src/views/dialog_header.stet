// A dialog's title, and the button that closes it.
import icons { Icon }

pub view DialogHeader(title: Str, on.close) {
  <header>
    <h3>{title}</h3>
    <button class="ghost icon" aria-label="Close" on.click={on.close()}>
      <Icon name={icons.x}/>
    </button>
  </header>
}
