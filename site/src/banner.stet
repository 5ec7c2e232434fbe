// What a visitor sees above the sign-in form: fields on both banks of a canal, and what the app is.

pub view Banner() {
  <div class="banner sign-in">
    <svg viewBox="0 0 360 130" aria-hidden="true">
      <rect width="360" height="130" fill="#cde5b6"/>
      <path
        d="M0 0h70l10 70H0zM215 0h65l-10 70h-60zM95 70h75l10 60H85zM290 50h70v80h-60z"
        fill="#ecd385"
      />
      <path d="M140 0h75l-5 70h-65zM0 70h95l-10 60H0zM235 55h55l10 75h-60z" fill="#9cc785"/>
      <path
        d="M-5 52C70 30 120 92 190 74S300 38 365 58"
        fill="none"
        stroke="#b99a6b"
        stroke-width="26"
      />
      <path
        d="M-5 52C70 30 120 92 190 74S300 38 365 58"
        fill="none"
        stroke="#2f9ac2"
        stroke-width="18"
      />
      <path
        d="M20 47q4-4 8 0t8 0M92 58q4-4 8 0t8 0M160 78q4-4 8 0t8 0M236 58q4-4 8 0t8 0M312 51q4-4 8 0t8 0"
        fill="none"
        stroke="#d6f1fb"
        stroke-width="1.5"
        stroke-linecap="round"
      />
    </svg>
    <h1>"Canal turns"</h1>
    <p class="muted">"Know when the water is yours, and have your say before your turn changes."</p>
  </div>
}
