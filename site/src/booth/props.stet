// The things on the desk.

pub view Microphone(is_live: Bool) {
  <svg viewBox="0 0 160 220" aria-hidden="true">
    if is_live {
      for wave in 0..3 {
        <circle class="wave" cx="80" cy="76" r="74" style.animation-delay="{wave * -800}ms"/>
      }
    }
    <ellipse cx="80" cy="206" rx="52" ry="9" fill="#0006"/>
    <path d="M38 204q4-18 42-18t42 18z" fill="#59606e"/>
    <path
      d="M80 150v40M40 84v22a40 42 0 0 0 80 0V84"
      fill="none"
      stroke="#8d95a4"
      stroke-width="7"
      stroke-linecap="round"
    />
    <rect x="50" y="22" width="60" height="112" rx="29" fill="#cfd3da"/>
    <path d="M88 23a29 29 0 0 1 22 28v54a29 29 0 0 1-22 28z" fill="#9aa1ae"/>
    for slot in 0..7 {
      <path
        d="M57 {44 + slot * 9}h18m10 0h18"
        stroke="#272c38"
        stroke-width="4"
        stroke-linecap="round"
      />
    }
    <rect
      x="58"
      y="107"
      width="44"
      height="15"
      rx="3"
      fill={if is_live { "#e2402f" } else { "#39404f" }}
    />
    <text x="80" y="118.5">"WTMK"</text>
  </svg>
}

pub view Turntable() {
  <svg viewBox="0 0 170 160" aria-hidden="true">
    <rect x="1" y="4" width="168" height="152" rx="10" fill="#4a3524"/>
    <g class="platter">
      <circle cx="76" cy="80" r="66" fill="#0d0f14"/>
      for groove in 0..5 {
        <circle cx="76" cy="80" r={32 + groove * 7} fill="none" stroke="#2a2f3b"/>
      }
      <circle cx="76" cy="80" r="22" fill="#ffb347"/>
      <path d="M64 70h24M68 91h16" stroke="#7a3d14" stroke-width="3"/>
      <circle cx="76" cy="80" r="3" fill="#0d0f14"/>
    </g>
    <path
      d="M152 24l-4 62-30 26"
      fill="none"
      stroke="#cfd3da"
      stroke-width="4"
      stroke-linecap="round"
    />
    <circle cx="152" cy="24" r="9" fill="#8d95a4"/>
  </svg>
}
