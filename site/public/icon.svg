<svg xmlns="http://www.w3.org/2000/svg" viewBox="0 0 32 32">
  <rect width="32" height="32" rx="7" fill="#04101b"/>
  <ellipse cx="16" cy="12" rx="8" ry="8.5" fill="#ff8a73"/>
  <path d="M 12 18 Q 8 26 4 22 M 14.5 19 Q 14 26 10 28 M 17.5 19 Q 18 26 22 28 M 20 18 Q 24 26 28 22" fill="none" stroke="#ff8a73" stroke-width="3" stroke-linecap="round"/>
  <circle cx="13" cy="14" r="1.7" fill="#04101b"/>
  <circle cx="19" cy="14" r="1.7" fill="#04101b"/>
</svg>
