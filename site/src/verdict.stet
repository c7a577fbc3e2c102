// Says whether a tank goes in, and if not, what stops it.
import icons { Icon }
import ../../share/cellar { Cellar }
import ../../share/fit
import ../../share/measures { TankSize }
import ./fit_words { pose_label, to_spare, verdict_label, why_stopped }

pub view VerdictNote(size: TankSize, cellar: Cellar) {
  live verdict = fit.verdict(size, cellar)

  match @verdict {
    :goes_in(pose) => {
      room = fit.least_room(size, pose, cellar)
      <div class="verdict passes" class.tight={room.is_tight}>
        <strong><Icon name={icons.circle_check}/>{verdict_label(@verdict)}</strong>
        <p>"It has {to_spare(room)} at the tightest place."</p>
      </div>
    }
    :blocked(upright, on_side) => <div class="verdict stopped">
      <strong><Icon name={icons.circle_x}/>{verdict_label(@verdict)}</strong>
      <p><b>"{pose_label(:upright)}: "</b>{why_stopped(size, :upright, cellar, upright)}</p>
      <p><b>"{pose_label(:on_side)}: "</b>{why_stopped(size, :on_side, cellar, on_side)}</p>
    </div>
  }
}

pub view MeasurePrompt() {
  <div class="card measure-prompt">
    <Icon name={icons.ruler}/>
    <div>
      <h2>"First, measure your way in"</h2>
      <p class="muted">
        "Enter each doorway and corner, and your cellar's ceiling, and we'll check every tank against them."
      </p>
    </div>
    <a class="button primary" href="/cellar">"Enter measurements"</a>
  </div>
}
