// Taking a game, the best score and the records to another browser.
import browser
import icons { Icon }
import widgets/dialog
import ../copying { Copier }
import ../session

pub view Backup(on.close) {
  <dialog.Dialog aria-label="Backup" on.close={on.close()}>
    <header>
      <h3>"Backup"</h3>
      <button class="ghost icon" aria-label="Close" on.click={on.close()}>
        <Icon name={icons.x}/>
      </button>
    </header>
    <Line text={session.backup()}/>
  </dialog.Dialog>
}

view Line(text: Str) {
  // What Copy last tried, and whether it worked. Another tab's move leaves that out of date.
  var last_copy: (Text, Bool)? = none

  action copy_line(take line: Text) {
    skip if running

    @last_copy = none
    has_worked = (await Copier.write(line)) is :copied
    @last_copy = (line, has_worked)
  }

  <div>
    <label for="backup-line">"Your backup"</label>
    <div class="line">
      <input id="backup-line" readonly value={text} on.click={select_all(event)}/>
      <button autofocus on.click={copy_line(text)}>"Copy"</button>
    </div>
    <p class="note" id="copy-note" role="status">
      match @last_copy {
        some((line, true)) if line == text => <span class="success">"Copied."</span>
        some((_, false)) => <span class="danger">
          "It wasn't copied. Select it, and copy it yourself."
        </span>
        else => <span class="muted">"It has your game, best score and records."</span>
      }
    </p>
  </div>
}

// Most of a long line is out of sight, and a part of it is no use.
fn select_all(event: PointerEvent) {
  target = browser.event_of(event.handle)?.target else return
  if target.as<HTMLInputElement>() is some(field) { field.select() }
}
