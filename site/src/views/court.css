.court { display: grid; justify-items: center; outline: 0 }
.finding:not(:empty) { margin-bottom: 0.5rem; font-size: 1.1rem; line-height: 1.3 }
progress { width: min(16rem, 100%) }
