// The view from your towel, which fills the window behind the page.

// The sun sits a little lower each evening.
pub view Seaside(day: Size) {
  <svg
    class="seaside"
    viewBox="0 0 1400 900"
    preserveAspectRatio="xMidYMax slice"
    aria-hidden="true"
  >
    <linearGradient id="sky" x2="0" y2="1">
      <stop offset="0" stop-color="hsl({195 + day * 9} 65% 82%)"/>
      <stop offset="0.55" stop-color="#ffd9b0"/>
      <stop offset="1" stop-color="#ff9f80"/>
    </linearGradient>
    <rect width="1400" height="620" fill="url(#sky)"/>
    <circle cx="70" cy={450 + day * 24} r="95" fill="#fff1b8"/>
    <rect y="610" width="1400" height="290" fill="#3b9ea5"/>
    <path
      d="M10 630h120M40 650h70M1290 650h80M330 690h90M620 715h70"
      stroke="#bfeae4"
      stroke-width="5"
      stroke-linecap="round"
    />
    <path
      class="surf"
      d="M-100 770q150-40 300-12t330-4 350 2 320-8 300 6v150H-100z"
      fill="#e7f7f0"
    />
    <path d="M0 790q180-30 360-8t380-4 340 2 320-6v130H0z" fill="#f6dca4"/>
    <g stroke="#20303a" stroke-width="3" stroke-linejoin="round" stroke-linecap="round">
      <path d="M150 878l40-52h210l-26 52z" fill="#fffaef"/>
      <path d="M200 878l37-52h40l-34 52zM286 878l32-52h40l-29 52z" fill="#bb372c"/>
      <path d="M128 868 92 738" stroke-width="5"/>
      <path d="M-6 776q14-80 86-88 70-26 122 34z" fill="#ffd666"/>
      <path d="M58 759q-6-44 22-71 36 14 56 51z" fill="#fffaef"/>
      <path d="M428 838h30l-4 38h-22z" fill="#ff9f80"/>
      <path d="M446 838l6-20 12-3" fill="none"/>
    </g>
  </svg>
}
