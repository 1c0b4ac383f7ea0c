// What a visitor sees in place of any screen.
import ./sign_in { SignInForm }

pub view Welcome() {
  <main class="welcome">
    <div class="pitch stack">
      <Sailplane/>
      <h1>"Advice with a second signature"</h1>
      <ol>
        <li><strong>"Ask"</strong>" how to handle a repair on your glider."</li>
        <li><strong>"Answer"</strong>", and tick each trade that your advice touches."</li>
        <li><strong>"Start work"</strong>" once every trade has been signed for."</li>
      </ol>
    </div>
    <SignInForm/>
  </main>
}

// A wooden glider from above, with the fabric off its left wing.
view Sailplane() {
  <svg viewBox="0 0 400 170" aria-hidden="true">
    <path class="skin" d="M200 46 L384 54 Q396 58 388 66 L200 80 Z"/>
    <path d="M200 46 L16 54 Q4 58 12 66 L200 80 M200 56 L10 58"/>
    for rib in 1..=17 {
      x = 196 - rib * 10
      <path
        class="rib"
        d="M{x} {F64(46) + F64(200 - x) * 0.043} V{F64(80) - F64(200 - x) * 0.074}"
      />
    }
    <path class="rib" d="M290 73 V66 L380 62"/>
    <path class="skin" d="M200 144 L238 150 Q243 155 238 160 H162 Q157 155 162 150 Z"/>
    <path
      class="skin"
      d="M200 4 Q210 8 210 48 Q208 110 201 166 H199 Q192 110 190 48 Q190 8 200 4 Z"
    />
    <ellipse class="canopy" cx="200" cy="32" rx="5" ry="13"/>
  </svg>
}
