<svg xmlns="http://www.w3.org/2000/svg" viewBox="0 0 100 100">
  <clipPath id="round"><circle cx="50" cy="50" r="50"/></clipPath>
  <g clip-path="url(#round)">
    <rect width="100" height="100" fill="#6fd3e3"/>
    <path d="M-6 62C0 42 12 32 22 28C20 20 16 15 10 11C24 10 34 17 40 23C68 20 92 38 93 58C94 78 56 92-6 96Z" fill="#0b1220"/>
    <path d="M92 61C80 69 66 68 55 62C50 76 26 80 4 84V96C60 92 89 79 92 61Z" fill="#ffd9ae"/>
    <ellipse cx="40" cy="45" rx="13" ry="7" transform="rotate(12 40 45)" fill="#ffd9ae"/>
    <circle cx="65" cy="48" r="7.5" fill="#fff"/>
    <circle cx="67" cy="48.5" r="4.8" fill="#0b1220"/>
    <circle cx="68.5" cy="46.5" r="1.6" fill="#fff"/>
    <path d="M40 74C40 88 32 98 20 100C17 90 21 80 27 74Z" fill="#0b1220"/>
  </g>
</svg>
