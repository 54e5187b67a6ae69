// What a visitor sees: what the portal is for, beside the form to sign in.
import icons { Icon }
import ../../share/pricing { Stage }
import ./sign_in { SignInForm }
import ./wall { Wall }

pub view Welcome() {
  <main class="welcome">
    <div class="stack">
      <Icon name={icons.plug_zap} class="mark"/>
      <h1>"Before the Walls Close"</h1>
      <p class="lead">
        "Choose the outlets and lights for your new home while they're still easy to put in. The price of each depends on how far that room has got."
      </p>
      <ol>
        for stage in Stage.all {
          <li>
            <Wall stage={stage}/>
            <strong>{stage.label}</strong>
            <small class="muted">{work_at(stage)}</small>
          </li>
        }
      </ol>
    </div>
    <SignInForm/>
  </main>
}

table work_at(stage: Stage) -> Str {
  :open_walls   => "Cable runs straight through the studs."
  :closed_walls => "It has to be fished behind drywall."
  :painted      => "We also patch and repaint."
}
