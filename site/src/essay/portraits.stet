// Small line drawings of each family of instruments, in the color of the text around them.
import ../music/instrument { Instrument }

pub view Portrait(of: Instrument) {
  <svg class="portrait" viewBox="0 0 64 64" aria-hidden="true">
    match of.family {
      :flute => <Flute/>
      :oboe => <Oboe/>
      :clarinet => <Clarinet/>
      :trumpet => <Trumpet/>
      :horn => <Horn/>
      :saxophone => <Saxophone/>
    }
  </svg>
}

view Flute() {
  <g transform="rotate(-38 32 32)">
    <rect class="body" x="-5" y="29" width="74" height="6" rx="1.5"/>
    <path d="M-2 29v6M15 29v6M58 29v6M21 26.2h33"/>
    <ellipse class="key" cx="6" cy="31.6" rx="3" ry="1.6"/>
    for x in [23, 29, 35, 43, 49, 63] { <circle class="key" cx={x} cy="31.4" r="1.9"/> }
  </g>
}

view Oboe() {
  <g transform="rotate(-24 32 32)">
    <path class="body" d="M29.6 10h4.8l1.4 42c2.6 3 1 7 2.8 12H25.4c1.8 -5 0.2 -9 2.8 -12Z"/>
    <path d="M32 10V2M29.4 13.5h5.2M29 33h6M28.2 52h7.6M37.4 18v10M38.2 36v12M26 30v14"/>
    <path class="key" d="M30.9 -3h2.2L32 3Z"/>
    for y in [18, 23, 28, 38, 43, 48] { <circle class="key" cx="32" cy={y} r="0.9"/> }
  </g>
}

view Clarinet() {
  <g transform="rotate(32 32 32)">
    <path class="body" d="M31 -2h2l2 9v45c0 6 2 9 5 13H24c3 -4 5 -7 5 -13V7Z"/>
    <path d="M29 7h6M28.4 12h7.2M28.4 32h7.2M28.4 53h7.2M37.6 20v9M26.4 36v11"/>
    for y in [17, 22, 27, 37, 42, 47] { <circle class="key" cx="32" cy={y} r="1.1"/> }
  </g>
}

view Trumpet() {
  <g transform="rotate(-18 32 32)">
    <path class="body" d="M14 27h26c10 0 17 -3 22 -10v23c-5 -7 -12 -10 -22 -10H14Z"/>
    <path d="M14 28.5H3M3 28.5l-3 -2.5v5Z"/>
    <rect x="11" y="30" width="36" height="12" rx="6"/>
    for x in [22, 28, 34] {
      <rect class="body" x={x - 2} y="24" width="4" height="22" rx="1"/>
      <path d="M{x} 24v-5m-2 0h4"/>
    }
  </g>
}

view Horn() {
  <circle cx="27" cy="31" r="18"/>
  <circle cx="27" cy="31" r="14"/>
  <path class="body" d="M14 43.5C24 52 40 46 52 27c5 3 11 22 7 28C44 46 27 56 14 43.5Z"/>
  <path d="M52 27c-2 6 2 23 7 28M27 13H6M6 13l-3 -2v4ZM16 28h22M21 25v11a1.5 1.5 0 0 0 3 0v-8M27 25v13a1.5 1.5 0 0 0 3 0V28M33 25v9"/>
  for x in [21, 27, 33] { <circle class="key" cx={x} cy="24" r="1.3"/> }
}

view Saxophone() {
  <path
    class="body"
    d="M13 7l9 -2c5 -1 8 2 8 7l1.6 35c0.2 4 6 4 6.6 0l1 -8c0.4 -4 0 -7 -1 -10l17 8c-4 2 -6 4 -6.6 8C47 57 42 61 34 61c-8 0 -12 -5 -11.6 -13L26 13c0 -3 -1 -5 -4 -4.6L13 9Z"
  />
  <path d="M13 8L6 9.4M38.2 29c5 -1 15 3 17 8M25.8 15h4.4M20.6 24l-1.6 16"/>
  for y in [22, 28, 34, 40] { <circle class="key" cx="27.6" cy={y} r="1.1"/> }
  <circle cx="43.4" cy="45" r="2"/>
}
