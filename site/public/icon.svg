<svg xmlns="http://www.w3.org/2000/svg" viewBox="0 0 32 32">
  <rect width="32" height="32" rx="6" fill="#d9efe2"/>
  <path d="M3 17q14 3 26-2-3 12-11 12h-8q-6-2-7-10M13 4l11 4-11 4z" fill="#be3424"/>
  <path d="M13 4v14" stroke="#26221c" stroke-width="2"/>
</svg>
