<svg xmlns="http://www.w3.org/2000/svg" viewBox="0 0 64 64">
  <rect width="64" height="64" rx="14" fill="#b92b3a"/>
  <path d="M32 8c18 0 18 20 10 30-3 5-2 18-10 18s-7-13-10-18C14 28 14 8 32 8z" fill="#dda066"/>
  <path d="M20 11C7 11 2 34 9 41s14-14 11-30zM44 11c13 0 18 23 11 30s-14-14-11-30z" fill="#63301a"/>
  <g fill="#271a17"><circle cx="26" cy="26" r="3"/><circle cx="38" cy="26" r="3"/><ellipse cx="32" cy="51" rx="6" ry="4.5"/></g>
</svg>
