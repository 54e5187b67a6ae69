// The three stages side by side, with the one that a room is at picked out.
import ../../share/pricing { Stage }
import ./wall { Wall }

pub view StageTrack(stage: Stage) {
  <ol aria-label="Stage">
    for step in Stage.all {
      <li aria-current={if step == stage { "step" }}>
        <Wall stage={step}/>{step.label}
      </li>
    }
  </ol>
}
