// Taking a game, the best score and the records to another browser.
import browser
import widgets/dialog
import ../backups { read_backup }
import ../copying { Copier }
import ../session
import ./dialog_header { DialogHeader }

pub view Backup(on.restore, on.close) {
  <dialog.Dialog aria-label="Backup" on.close={on.close()}>
    <DialogHeader title="Backup" on.close={on.close()}/>
    <Line text={session.backup()}/>
    <Restore on.restore={on.restore()}/>
  </dialog.Dialog>
}

view Line(text: Str) {
  // What Copy last tried, and whether it worked. Another tab's move leaves that out of date.
  var last_copy: (Text, Bool)? = none

  action copy_line(take line: Text) {
    skip if running

    @last_copy = none
    has_worked = (await Copier.write(line)) is :copied
    @last_copy = (line, has_worked)
  }

  <div>
    <label for="backup-line">"Your backup"</label>
    <div class="line">
      // On Copy, a second Enter would write over a backup that's waiting to be pasted.
      <input id="backup-line" autofocus readonly value={text} on.click={select_all(event)}/>
      <button on.click={copy_line(text)}>"Copy"</button>
    </div>
    <p class="note" id="copy-note" role="status">
      match @last_copy {
        some((line, true)) if line == text => <span class="success">"Copied."</span>
        some((_, false)) => <span class="danger">
          "It wasn't copied. Select it, and copy it yourself."
        </span>
        else => <span class="muted">"It has your game, best score and records."</span>
      }
    </p>
  </div>
}

// Most of a long line is out of sight, and a part of it is no use.
fn select_all(event: PointerEvent) {
  target = browser.event_of(event.handle)?.target else return
  if target.as<HTMLInputElement>() is some(field) { field.select() }
}

view Restore(on.restore) {
  var text = ""
  var refusal = ""

  fn restore() {
    match read_backup(@text) {
      some(backup) => if session.restore(backup) {
        on.restore()
      } else {
        @refusal = "Another tab has just played, so nothing was restored. Try again."
      }
      none => @refusal = "That isn't a whole backup."
    }
  }

  <form on.submit={restore()}>
    <label>
      "Backup to restore"
      <textarea
        placeholder="Paste it here"
        autocapitalize="off"
        autocomplete="off"
        spellcheck="false"
        value={edit @text}
        on.input={@refusal = ""}
      ></textarea>
    </label>
    if not @refusal.is_empty() { <p class="danger" role="alert">{@refusal}</p> }
    if session.is_under_way {
      <p class="warning">"Restore replaces the game that you're playing."</p>
    }
    <footer><button class="primary">"Restore"</button></footer>
  </form>
}
