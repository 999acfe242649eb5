<svg xmlns="http://www.w3.org/2000/svg" viewBox="0 0 32 32">
  <rect width="32" height="32" rx="7" fill="#ffcf5c"/>
  <path d="M6 32v-5q0-6 10-7 10 1 10 7v5z" fill="#1b2f86"/>
  <g fill="#1b2f86"><circle cx="16" cy="13" r="8"/><circle cx="9" cy="6" r="3.5"/><circle cx="23" cy="6" r="3.5"/></g>
  <g fill="#fff8dc"><circle cx="13" cy="13" r="1.8"/><circle cx="19" cy="13" r="1.8"/></g>
</svg>
