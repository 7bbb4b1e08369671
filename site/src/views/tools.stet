// The buttons in the corner.
import icons { Icon }
import ../session
import ../sound

pub view Tools(on.help, on.new_game) {
  <div class="tools">
    <button
      class="ghost icon"
      aria-label="Undo"
      data-tip="Undo"
      disabled={session.game.moves.is_empty()}
      on.click={session.undo()}
    >
      <Icon name={icons.undo_2}/>
    </button>
    <button
      class="ghost icon"
      aria-label="Sound"
      data-tip="Sound"
      aria-pressed={sound.is_on}
      on.click={sound.toggle()}
    >
      <Icon name={if sound.is_on { icons.volume_2 } else { icons.volume_x }}/>
    </button>
    <button class="ghost icon" aria-label="How to play" data-tip="How to play" on.click={on.help()}>
      <Icon name={icons.circle_question_mark}/>
    </button>
    <button class="ghost new" aria-label="New game" on.click={on.new_game()}>
      <Icon name={icons.shuffle}/>
      <span>"New game"</span>
    </button>
  </div>
}
