<svg xmlns="http://www.w3.org/2000/svg" viewBox="0 0 32 32">
  <rect width="32" height="32" rx="7" fill="#2f4085"/>
  <circle cx="19" cy="13" r="7" fill="#ffc46b"/>
  <path d="M2 27 11 12l7 10 4-5 8 10z" fill="#fff8ec"/>
</svg>
