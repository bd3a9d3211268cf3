// What a visitor sees: the handbook's cover, beside the form for signing in.
import ./sign_in { SignInForm }

pub view Welcome() {
  <main>
    <div class="cover">
      <Cam/>
      <h1>"The Motion Curve Handbook"</h1>
      <p>"Scale our catalog of cam curves to your job, and see which are worth considering."</p>
    </div>
    <SignInForm/>
  </main>
}

// A plate cam and its roller follower, drawn as on a drawing board.
view Cam() {
  <svg viewBox="-90 -130 200 245" aria-hidden="true">
    <polygon class="part" points={outline()}/>
    <circle class="guide" r="55"/>
    <circle r="14"/>
    <rect x="-5" y="-126" width="10" height="58"/>
    <circle cy="-69" r="14"/>
    <circle cy="-69" r="3"/>
    <path class="guide" d="M -88 0 H 108 M 0 -50 V 112"/>
  </svg>
}

const full_turn = 6.283185307179586

// The cam dwells, rises by a cycloidal curve, dwells again and returns.
fn outline() -> Text {
  corners = List.filled_by(120, i => {
    turned = F64(i) / 120.0
    radius = 55.0 + 40.0 * (cycloidal(turned / 0.4) - cycloidal((turned - 0.42) / 0.5))
    angle = turned * full_turn
    "{(radius * angle.sin()).to_fixed(1)},{(-radius * angle.cos()).to_fixed(1)}"
  })

  corners.join(" ")
}

fn cycloidal(progress: F64) -> F64 {
  t = progress.clamp(0.0, 1.0)
  t - (full_turn * t).sin() / full_turn
}
